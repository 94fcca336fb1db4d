h2 em { color: var(--crossing); font-style: normal }

.hint { margin: -0.5rem 0 0; color: var(--muted-foreground); font-size: 0.8rem }

ul { margin: 0; padding: 0; list-style: none }
li { margin: 0 }

.region {
  display: grid;
  grid-template-columns: 9.5rem 1fr 3.2rem;
  align-items: center;
  gap: 0.5rem;
  width: 100%;
  padding: 0.15rem 0;

  &:hover .name { text-decoration: underline }
  &.missed .share { color: var(--missed); font-weight: 650 }
}

.name { overflow: hidden; text-overflow: ellipsis; white-space: nowrap }
.share { font-variant-numeric: tabular-nums; text-align: end; white-space: nowrap }
.balance { margin: 0.3rem 0 0; color: var(--muted-foreground); font-size: 0.8rem }

.meter { position: relative; display: block; height: 0.75rem; border-radius: 3px; background: var(--paper) }

.filled {
  display: block;
  height: 100%;
  border-radius: 3px;
  background-color: var(--region);
  transition: width 0.35s;
}

.meter.missed .filled { background-image: repeating-linear-gradient(135deg, var(--missed) 0 1px, transparent 1px 5px) }
.tick { position: absolute; inset-block: -2px; width: 1.5px; background: var(--ink) }
