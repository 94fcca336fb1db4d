.method {
  display: grid;
  grid-template-columns: repeat(auto-fit, minmax(min(18rem, 100%), 1fr));
  gap: 1rem 2.5rem;
  padding: 0.75rem clamp(1.25rem, 3vw, 2.75rem) 2.5rem;

  & h2 { margin: 0 0 0.3rem; font: 600 1.15rem var(--font-heading) }
  & p { margin: 0; color: var(--muted-foreground) }
}
