.selected, .boundaries, .coast, .short, .labels { fill: none; pointer-events: none }
.coast { stroke: var(--ink); stroke-width: calc(1.1 * var(--px)); opacity: 0.7 }
.boundaries { stroke: var(--ink); stroke-width: calc(1.3 * var(--px)); opacity: 0.7 }

.town {
  fill: var(--region);
  stroke: light-dark(#ffffff90, #00000038);
  stroke-width: calc(0.7 * var(--px));
  cursor: pointer;
  transition: fill 0.35s;

  &.faded { fill: color-mix(in oklab, var(--region) 35%, var(--sea)) }
  &:hover { fill: color-mix(in oklab, var(--region) 85%, var(--ink)) }
}

.selected { stroke: var(--ink); stroke-width: calc(2.6 * var(--px)) }

.short { fill: url(#hatch) }
pattern line { stroke: var(--missed); stroke-width: 1.1; opacity: 0.5 }

.labels text {
  fill: var(--ink);
  stroke: var(--sheet);
  stroke-width: 3.5px;
  stroke-opacity: 0.85;
  paint-order: stroke;
  font-size: 13px;
  font-weight: 650;
  text-anchor: middle;

  & .share { font-size: 12px; font-weight: 500 }
  &.missed .share { fill: var(--missed); font-weight: 700 }
}

.town-names { fill: var(--ink); font-size: 10px; opacity: 0.85; pointer-events: none; text-anchor: middle }
