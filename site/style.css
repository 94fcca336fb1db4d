@import "stet/look";

@palette { color: #0f6b66; gray: warm }

:root {
  --font-size: 14px;
  --font-heading: "Iowan Old Style", "Palatino Linotype", Palatino, Charter, Georgia, serif;
  --paper: light-dark(#f6f3ec, #151a1b);
  --sheet: light-dark(#fffdf9, #1c2224);
  --sea: light-dark(#e7eeec, #101617);
  --ink: light-dark(#1f2d30, #e9efed);
  --crossing: light-dark(#c2410c, #ffa25e);
  --overlay: light-dark(#1e2a78, #ffffff);
  --missed: light-dark(#b3261e, #ff8a7d);
}

html, body { background: var(--paper) }

svg { stroke-linecap: round; stroke-linejoin: round }

/* The color of each kind of trip. */
.imports { --lens: light-dark(#1558b0, #86b9ff) }
.sends { --lens: var(--crossing) }
.bypasses { --lens: light-dark(#8b1fa8, #e3a2f7) }

/* A region's color. It's gray, as color--1, if the region treats nobody. */
.color--1 { --region: light-dark(#dedbd4, #363b3c) }
.color-0 { --region: light-dark(#f2cf7e, #7d6526) }
.color-1 { --region: light-dark(#96cfc3, #2b6a60) }
.color-2 { --region: light-dark(#c5b6e3, #594b80) }
.color-3 { --region: light-dark(#f0b39a, #85503a) }
.color-4 { --region: light-dark(#a5c6ea, #365b83) }
.color-5 { --region: light-dark(#eab3c9, #7c4259) }
.color-6 { --region: light-dark(#b5dce6, #356672) }
.color-7 { --region: light-dark(#c3d98e, #556a2b) }
.color-8 { --region: light-dark(#dcc3a0, #6b5737) }
.color-9 { --region: light-dark(#a3d3a0, #386a3a) }
.color-10 { --region: light-dark(#e6e29a, #6a682c) }
.color-11 { --region: light-dark(#b4bce6, #464e85) }

.workbench {
  display: grid;
  grid-template: minmax(0, 1fr) / 17rem minmax(0, 1fr) 24rem;
  gap: 1rem;
  height: max(40rem, 100dvh - 4.6rem);
  padding: 0 1.25rem 1rem;
}

.controls {
  display: flex;
  flex-direction: column;
  gap: 0.9rem;
  overflow-y: auto;

  /* The box scrolls, so this leaves room for the rings around its controls. */
  margin: 0 -4px;
  padding: 0 4px;
}

.stage {
  display: flex;
  flex-direction: column;
  overflow: hidden;
  border: 1px solid var(--border);
  border-radius: 12px;
  background: var(--sea);
}

.panel {
  display: flex;
  flex-direction: column;
  gap: 1rem;
  overflow-y: auto;
  padding: 1rem 1.1rem;
  border: 1px solid var(--border);
  border-radius: 12px;
  background: var(--sheet);

  /* A draft's region may have a long name with no space to wrap at. */
  overflow-wrap: anywhere;

  & > * { flex: none }
  & h2 { margin: 0.15rem 0 0.35rem; font: 600 1.7rem / 1.12 var(--font-heading) }
  & header p { margin: 0 }

  & h3 {
    display: flex;
    align-items: baseline;
    justify-content: space-between;
    gap: 0.5rem;
    margin: 0 0 0.3rem;
    font: 650 0.875rem var(--font-sans);
    letter-spacing: 0;

    & small { color: var(--muted-foreground); font-size: 0.8rem; font-weight: 400 }
  }
}

.eyebrow { color: var(--muted-foreground); font-size: 0.72rem; font-weight: 600; letter-spacing: 0.06em; text-transform: uppercase }

/* The parts of the page below the map. */
.sheet {
  margin: 0 1.25rem 1rem;
  padding: 1.25rem 1.5rem;
  border: 1px solid var(--border);
  border-radius: 12px;
  background: var(--sheet);

  & > header { margin-bottom: 1rem }
  & > header p { margin: 0 }
  & h2 { margin: 0.15rem 0 0.3rem; font: 600 1.5rem / 1.15 var(--font-heading) }
}

/* On a tablet the choices go above the map, and on a phone the details go below it. */
@media (width < 75rem) {
  .workbench { grid-template: auto max(36rem, 78dvh) / minmax(0, 1fr) 22rem; height: auto }
  .controls { grid-column: 1 / -1; flex-flow: row wrap; gap: 0.75rem 2rem; overflow: visible }
}

@media (width < 52rem) {
  .workbench { grid-template: none / minmax(0, 1fr); padding-inline: 0.6rem }
  .panel { overflow: visible }
  .sheet { margin-inline: 0.6rem; padding: 1rem }
}

@media (prefers-reduced-motion: reduce) {
  * { transition: none !important }
}
