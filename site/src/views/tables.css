.tables:focus { outline: none }
.tables { --background: var(--sheet); --card: var(--sheet) }
.tables :global(tr) { --row-background: var(--sheet) }
.sheets { flex-wrap: wrap; row-gap: 0 }
.note { margin: 0.75rem 0 0.75rem; color: var(--muted-foreground); overflow-wrap: anywhere }
