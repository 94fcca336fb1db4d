.scorecard { --background: var(--sheet); --card: var(--sheet) }
.scorecard :global(tr) { --row-background: var(--sheet) }
.scorecard :global(tr):has(.state) { --row-background: var(--paper); font-weight: 600 }

header { display: flex; flex-wrap: wrap; align-items: end; justify-content: space-between; gap: 0.5rem 1.5rem }

.missed { color: var(--missed); font-weight: 650 }
