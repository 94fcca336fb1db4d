p { margin: 0 }

.partners button { display: block; width: 100% }
.partners button:hover .label { text-decoration: underline }

.bar { display: grid; grid-template-columns: 9.5rem 1fr 3.6rem; align-items: center; gap: 0.5rem; padding: 0.06rem 0 }
.label { overflow: hidden; text-overflow: ellipsis; white-space: nowrap }
.length { min-width: 1px; height: 0.6rem; border-radius: 2px; background: var(--lens); opacity: 0.8 }
.figure { font-variant-numeric: tabular-nums; text-align: end }

.detour { padding: 0.25rem 0; border-top: 1px solid var(--border) }
.detour small { display: block; color: var(--muted-foreground); line-height: 1.3 }
