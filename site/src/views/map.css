.frame { flex: 1; min-height: 0 }

/* Lines and words are sized in --px, so that they stay the same size as the map is zoomed. */
.map {
  width: 100%;
  height: 100%;
  overflow: visible;
  stroke-linecap: round;
  stroke-linejoin: round;
}

.halo, .selected, .overlay, .boundaries, .coast, .short { fill: none; pointer-events: none }
.halo { stroke: light-dark(#dbe6e4, #182123); stroke-width: 18 }
.coast { stroke: var(--ink); stroke-width: calc(1.1 * var(--px)); opacity: 0.7 }
.boundaries { stroke: var(--ink); stroke-width: calc(1.3 * var(--px)); opacity: 0.7 }

.town {
  fill: var(--region);
  stroke: light-dark(#ffffff90, #00000038);
  stroke-width: calc(0.7 * var(--px));
  cursor: pointer;
  transition: fill 0.35s;

  &.faded { fill: color-mix(in oklab, var(--region) 35%, var(--sea)) }
  &:hover { fill: color-mix(in oklab, var(--region) 85%, var(--ink)) }
}

.selected { stroke: var(--ink); stroke-width: calc(2.6 * var(--px)) }

.short { fill: url(#hatch) }
pattern line { stroke: var(--missed); stroke-width: 1.1; opacity: 0.5 }

.flows, .seats, .labels { pointer-events: none }
.inside { fill: var(--ink); opacity: 0.34 }
.crossing { fill: var(--crossing); opacity: 0.72 }

.chosen { fill: var(--lens); opacity: 0.75 }

.seat { fill: var(--ink); opacity: 0.55 }
.ring { fill: none; stroke: var(--lens); stroke-width: calc(2.2 * var(--px)) }
.disc { fill: var(--sheet); stroke: var(--ink); stroke-width: calc(1.1 * var(--px)) }
.hospital path { stroke: var(--ink); stroke-linecap: butt }

.labels text {
  fill: var(--ink);
  stroke: var(--sheet);
  stroke-width: 3.5px;
  stroke-opacity: 0.85;
  paint-order: stroke;
  font-size: 13px;
  font-weight: 650;
  text-anchor: middle;

  & .share { font-size: 12px; font-weight: 500 }
  &.missed .share { fill: var(--missed); font-weight: 700 }
}

.overlay {
  stroke: var(--overlay);
  stroke-width: calc(2.4 * var(--px));
  stroke-dasharray: calc(4 * var(--px)) calc(4.5 * var(--px));
}

.scale {
  & path { fill: none; stroke: var(--muted-foreground); stroke-width: var(--px) }
  & text { fill: var(--muted-foreground); font-size: 11px; text-anchor: middle }
}

.map:has(:global(.spotlight)) :is(.labels, .pin) { display: none }

.pin {
  fill: var(--ink);
  stroke: var(--sheet);
  stroke-width: 2.5;
  paint-order: stroke;
  pointer-events: none;

  & text { font-size: 11.5px; font-style: italic; text-anchor: middle }
}
