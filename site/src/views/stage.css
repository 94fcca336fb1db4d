.toolbar {
  display: flex;
  flex-wrap: wrap;
  align-items: center;
  justify-content: space-between;
  gap: 0.5rem;
  padding: 0.5rem;
  border-bottom: 1px solid var(--border);
  background: var(--sheet);
}

.overlay-switch { margin-inline-end: auto; font-size: 0.875rem; font-weight: 400 }

.key {
  display: flex;
  flex-wrap: wrap;
  gap: 0.15rem 1rem;
  margin: 0;
  padding: 0.5rem 0.9rem;
  border-top: 1px solid var(--border);
  background: var(--sheet);
  font-size: 0.8rem;
  list-style: none;

  & li { display: flex; align-items: center; gap: 0.35rem; margin: 0 }
  & i { flex: none; font-style: normal }
}

.streak { background: var(--lens); width: 1.4rem; height: 0.45rem; clip-path: polygon(0 50%, 100% 0, 100% 100%) }
.inside { background: var(--ink); opacity: 0.55 }
.crossing { background: var(--crossing) }

.cross {
  width: 0.9rem;
  height: 0.9rem;
  border: 1px solid var(--ink);
  border-radius: 50%;
  font-weight: 700;
  line-height: 0.8rem;
  text-align: center;
}

.hatched {
  width: 1.1rem;
  height: 0.8rem;
  border: 1px solid var(--border);
  background: repeating-linear-gradient(135deg, var(--missed) 0 1px, transparent 1px 4px);
}

.ring { width: 0.9rem; height: 0.9rem; border: 2px solid var(--lens); border-radius: 50% }
.dashed { width: 1.4rem; border-top: 2px dashed var(--overlay) }

/* This is as tall as the replay's bar, so that the map stays put when it's switched. */
.fixed {
  align-content: center;
  min-height: 3.5rem;
  margin: 0;
  padding: 0.3rem 0.9rem;
  border-top: 1px solid var(--border);
  background: var(--sheet);
  color: var(--muted-foreground);
  overflow-wrap: anywhere;
}

.drafting {
  display: flex;
  flex-wrap: wrap;
  align-items: center;
  gap: 0.3rem 0.75rem;

  & button { height: 2.2rem }
  & p { flex: 1 14rem; margin: 0; font-size: 0.8rem; line-height: 1.3 }
}

.search { flex: 1 8rem; max-width: 14rem }
.search :global(input) { width: 100% }

@media (width < 30rem) {
  .search { max-width: none }
}

.swatch { width: 1.1rem; height: 0.8rem; border: 1px solid var(--border); background: var(--region) }
