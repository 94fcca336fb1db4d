.flows, .seats { pointer-events: none }
.inside { fill: var(--ink); opacity: 0.34 }
.crossing { fill: var(--crossing); opacity: 0.72 }

.chosen { fill: var(--lens); opacity: 0.75 }

.seat { fill: var(--ink); opacity: 0.55 }
.ring { fill: none; stroke: var(--lens); stroke-width: calc(2.2 * var(--px)) }
.disc { fill: var(--sheet); stroke: var(--ink); stroke-width: calc(1.1 * var(--px)) }
.hospital path { stroke: var(--ink); stroke-linecap: butt }
