.tables:focus { outline: none }
.note { margin: 0 0 0.75rem; color: var(--muted-foreground) }
