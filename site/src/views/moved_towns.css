.followed {
  display: grid;
  grid-template-columns: minmax(0, 1fr);
  gap: 0.3rem;
  padding: 0.75rem;
  border-radius: 10px;
  background: var(--paper);
  font-size: 0.8rem;

  & h3, & p { margin: 0 }
}

/* The last row in sight is cut in half, to show that there are more. */
ul { max-height: 9.9rem; margin: 0; padding: 0; overflow-y: auto; list-style: none }
li { margin: 0; padding-block: 0.15rem; border-top: 1px solid var(--border) }
