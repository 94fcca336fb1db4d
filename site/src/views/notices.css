.notice {
  display: flex;
  align-items: center;
  justify-content: space-between;
  gap: 1rem;
  margin: 0 clamp(0.6rem, 2vw, 1.25rem) 0.7rem;

  & p { margin: 0 }
  & button { flex: none }
}
