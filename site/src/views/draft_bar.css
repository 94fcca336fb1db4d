.damaged {
  display: flex;
  align-items: center;
  justify-content: space-between;
  gap: 1rem;
  margin: 0 clamp(0.6rem, 2vw, 1.25rem) 0.7rem;

  & p { margin: 0 }
  & button { flex: none }
}

.opening { width: 32rem; max-width: calc(100vw - 2rem) }
.opening .alert { overflow-wrap: anywhere }
.empty { padding-block: 1.5rem }
pre { font-size: 0.8rem }
