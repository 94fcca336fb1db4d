.top { display: flex; align-items: center; justify-content: space-between; gap: 0.5rem; margin-top: -0.35rem }
.top button { flex: none; margin-inline-end: -0.5rem }

.standing p { margin: 0.4rem 0 0 }
.standing.missed h3 { color: var(--missed) }

.lenses { display: grid; grid-template-columns: repeat(3, 1fr); gap: 0 }
.lenses :global([role="tab"]) { height: auto; padding: 0.2rem 0 0.45rem; justify-content: center }
.lens { display: grid; font-size: 0.8rem; line-height: 1.25; text-align: center }
.lens strong { color: var(--lens); font-size: 1.25rem; font-variant-numeric: tabular-nums }
.lens-panel { display: grid; grid-template-columns: minmax(0, 1fr); gap: 0.9rem; margin: -0.2rem 0 0; padding: 0 }

.overlaps {
  padding-top: 0.9rem;
  border-top: 1px solid var(--border);

  & p { margin: 0.35rem 0 0 }
  & button { display: inline; width: auto; padding: 0 0.4rem; border-radius: 4px; background: var(--region); font-weight: 550 }
  & button:hover { text-decoration: underline }
  & small { color: var(--muted-foreground) }
}
