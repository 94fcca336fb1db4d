.masthead {
  display: flex;
  flex-wrap: wrap;
  align-items: center;
  justify-content: space-between;
  gap: 0.75rem 1.5rem;
  padding: 0.7rem clamp(0.6rem, 2vw, 1.25rem);

  & h1 { font-size: 1.5rem; font-weight: 600; line-height: 1.15 }
  & em { color: var(--primary-text) }
  & p { margin: 0; color: var(--muted-foreground) }
}

.masthead select { width: auto }

/* It quotes a file's name, which may have no space to wrap at. */
.masthead p { overflow-wrap: anywhere }
