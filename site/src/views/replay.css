.replay {
  display: grid;
  grid-template-columns: 11rem minmax(0, 1fr);
  align-items: center;
  gap: 0 0.75rem;
  min-height: 3.5rem;
  padding: 0.3rem 0.9rem;
  border-top: 1px solid var(--border);
  background: var(--sheet);

  & button { grid-row: span 2; height: 2.2rem }
  & input { width: 100%; height: 1.5rem; min-height: 0 }
  & p { min-height: 1.3em; margin: 0; color: var(--muted-foreground); font-size: 0.8rem; line-height: 1.3 }
}

@media (width < 40rem) {
  .replay button { grid-row: auto }
  .replay p { grid-column: span 2; min-height: 2.6em; margin-top: 0.3rem }
}
