.trip { display: block; width: 100%; padding: 0.08rem 0; border-radius: 3px; cursor: default; text-align: start }
.trip:hover, .trip:focus { background: var(--paper) }
.line { display: flex; justify-content: space-between; gap: 0.75rem; font-variant-numeric: tabular-nums }

.spotlight {
  pointer-events: none;

  & rect { fill: var(--sea); opacity: 0.72 }
  & path { fill: var(--lens) }
  & line { stroke: var(--ink); stroke-width: calc(1.5 * var(--px)); stroke-dasharray: calc(2 * var(--px)) calc(4 * var(--px)) }
  & circle { fill: var(--ink); stroke: var(--sheet); stroke-width: 1.5 }
  & .passed circle { fill: var(--sheet); stroke: var(--lens); stroke-width: 3 }
  & text { fill: var(--ink); stroke: var(--sea); stroke-width: 4; paint-order: stroke; font-size: 13px; font-weight: 650; text-anchor: middle }
}
