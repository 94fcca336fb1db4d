fieldset { display: block; min-width: 0; margin: 0; padding: 0; border: 0 }

legend, label > span { margin-bottom: 0.3rem; padding: 0; font-weight: 600 }

.specialties > div { display: grid; grid-template-columns: 1fr 1fr; gap: 0.35rem }

.specialty {
  display: grid;
  justify-items: center;
  gap: 0.15rem;
  padding: 0.35rem 0.25rem 0.3rem;
  border: 1px solid var(--border);
  border-radius: 10px;
  background: var(--sheet);
  font-size: 0.8rem;
  font-weight: 550;
  line-height: 1.2;
  text-align: center;

  &:hover { border-color: var(--muted-foreground) }
  &[aria-pressed="true"] { border-color: var(--primary); box-shadow: inset 0 0 0 1px var(--primary) }
  & small { display: block; color: var(--muted-foreground); font-size: 0.75rem; font-weight: 400 }
}

.missed { color: var(--missed); white-space: nowrap }

.thumbnail {
  width: auto;
  height: clamp(2rem, 25dvh - 9rem, 5.5rem);

  & path { fill: var(--region); stroke: var(--region); stroke-width: 2 }
}

.urgencies .segmented {
  display: flex;

  & button { flex: auto; padding-inline: 0.4rem; font-size: 0.8rem }
}

.sliders {
  display: grid;
  gap: 0.7rem;

  & label { gap: 0 }
  & label > span { display: flex; justify-content: space-between; margin: 0 }
  & output { color: var(--primary-text); font-variant-numeric: tabular-nums }
}

@media (width < 75rem) {
  .specialties { flex: 100% }
  .specialties > div { grid-template-columns: repeat(8, minmax(0, 1fr)) }
  .thumbnail { height: 3.2rem }
  .urgencies { flex: 1 18rem }
  .sliders { flex: 2 24rem; grid-template-columns: 3fr 2fr; align-items: start; gap: 1.5rem }
}

@media (width < 52rem) {
  .specialties > div { grid-template-columns: repeat(4, minmax(0, 1fr)) }
  .specialty { align-content: start; padding-inline: 0; font-size: 0.75rem }
  .thumbnail { height: 2.2rem }
}
