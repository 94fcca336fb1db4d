.figures { --px: 1.6px; display: grid; grid-template-columns: repeat(3, minmax(0, 1fr)); align-items: end; gap: 1rem }

figure { margin: 0 }
svg { display: block; width: 100%; overflow: visible }
figcaption { margin-top: 0.4rem; color: var(--muted-foreground); text-align: center }
strong { color: var(--ink) }

.ribbon { fill: var(--region); opacity: 0.65 }
.ribbon:hover { opacity: 1 }

.post rect { fill: var(--region); stroke: var(--ink); stroke-width: 0.6 }
.post text { fill: var(--ink); font-size: 11.5px; dominant-baseline: central }
.post.missed text { fill: var(--missed) }

@media (width < 52rem) {
  .figures { grid-template-columns: minmax(0, 28rem); justify-content: center }
}
