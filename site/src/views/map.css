.frame { flex: 1; min-height: 0 }

/* Lines and words are sized in --px, so that they stay the same size as the map is zoomed. */
.map {
  width: 100%;
  height: 100%;
  overflow: visible;
}

.halo, .overlay { fill: none; pointer-events: none }
.halo { stroke: light-dark(#dbe6e4, #182123); stroke-width: 18 }
.overlay {
  stroke: var(--overlay);
  stroke-width: calc(2.4 * var(--px));
  stroke-dasharray: calc(4 * var(--px)) calc(4.5 * var(--px));
}

.scale {
  & path { fill: none; stroke: var(--muted-foreground); stroke-width: var(--px) }
  & text { fill: var(--muted-foreground); font-size: 11px; text-anchor: middle }
}

.map:has(:global(.spotlight)) :global(:is(.labels, .town-names, .pin)) { display: none }

.pin {
  fill: var(--ink);
  stroke: var(--sheet);
  stroke-width: 2.5;
  paint-order: stroke;
  pointer-events: none;

  & text { font-size: 11.5px; font-style: italic; text-anchor: middle }
}

@media (width < 52rem) {
  .frame { flex: none; aspect-ratio: 1 }
}
