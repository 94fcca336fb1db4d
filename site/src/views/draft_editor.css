.editor {
  display: grid;
  grid-template-columns: minmax(0, 1fr);
  gap: 0.9rem;
  padding: 0.75rem;
  border-radius: 10px;
  background: var(--paper);

  & p { margin: 0 0 0.4rem }
  & h3 small { text-align: end }
  & .row { --gap: 0.35rem }
  & .small { max-width: 100%; height: auto; min-height: 1.9rem; white-space: normal }
}

.move {
  display: block;
  width: 100%;
  margin-bottom: 0.4rem;
  padding: 0.35rem 0.6rem;
  border: 1px solid var(--border);
  border-radius: 8px;
  background: var(--sheet);
  text-align: start;

  &:enabled:hover { border-color: var(--primary) }
  & strong { display: block; color: var(--primary-text); font-weight: 600 }
}

.shift { display: flex; justify-content: space-between; gap: 0.75rem }
.shares { font-variant-numeric: tabular-nums; white-space: nowrap }
.missed { color: var(--missed) }

.naming { width: 26rem; max-width: calc(100vw - 2rem) }
