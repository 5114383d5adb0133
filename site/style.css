@import "stet/look";

@palette { color: #ffc94d; gray: cool }

:root {
  --night: #12152b;
  --raised: #1e2242;
  --edge: #32375f;
  --cream: #fff6e2;
  --dim: #aaa9c8;
  --gold: #ffc94d;
  --mint: #8be0b0;
  --font-heading: "Iowan Old Style", "Palatino Linotype", Palatino, Georgia, serif;
  --radius: 10px;
  color-scheme: dark;
}

body, main, dialog { background: var(--night); color: var(--cream) }
h1, h2, h3, p { margin: 0 }
.muted, small { color: var(--dim) }
button { touch-action: manipulation }
button:not(.primary, .ghost, .plain) { background: var(--raised); border-color: var(--edge) }
button.primary { background: var(--gold); color: var(--night) }

.map { position: relative; overflow: hidden; min-height: 0; background: #1b1f3b }
.map canvas { position: absolute; inset: 0; width: 100%; height: 100% }

/* The map fills the window, with everything else in a column beside it. */
.game {
  --pad: 1.1rem;
  display: grid;
  grid-template:
    "map header" auto
    "map parcels" auto
    "map middle" minmax(0, 1fr)
    "map controls" auto / minmax(0, 1fr) 21rem;
  height: 100dvh;
  padding: 0;
  font-variant-numeric: tabular-nums;
}

.game > .map { grid-area: map }

.game > header {
  grid-area: header;
  display: grid;
  grid-template-columns: 1fr auto;
  align-items: center;
  gap: 0;
  padding: var(--pad);
}

h1 { grid-column: 1; font-size: 1.45rem; line-height: 1.2; white-space: nowrap }
.city { grid-column: 1; color: var(--dim); font-size: 0.85rem }

.clock { grid-area: 1 / 2 / span 2; font-size: 1.7rem; font-weight: 700; line-height: 1; text-align: end }
.clock small { display: block; font-size: 0.7rem; letter-spacing: 0.1em; text-transform: uppercase }

.parcels { grid-area: parcels; display: grid; gap: 0.3rem; margin: 0; padding: 0 var(--pad) }
.parcels li { display: flex; align-items: center; gap: 0.5rem; margin: 0; color: var(--gold) }
.parcels li.delivered { color: var(--mint) }
.parcels small { margin-inline-start: auto }

.briefing { grid-area: middle; display: grid; align-content: start; gap: 0.8rem; padding: 1.6rem var(--pad) 0; overflow: auto }
.briefing .lead { font: italic 1.5rem / 1.25 var(--font-heading) }

.controls { grid-area: controls; display: flex; flex-wrap: wrap; gap: 0.5rem; padding: var(--pad) }
.controls button { flex: 1; min-height: 2.75rem }
.controls .step { flex-basis: 100%; min-height: 3.75rem; font-size: 1.1rem; font-weight: 700 }
.controls .step[aria-disabled="true"] { background: var(--raised); color: var(--dim); opacity: 1 }

.key { font-size: 0.8rem }
.key kbd { background: none; color: inherit; border-color: currentColor; box-shadow: none }

@media (hover: none) {
  .key { display: none }
}

/* On a phone the map goes in the middle, and the controls go under the thumb. */
@media (max-aspect-ratio: 1) {
  .game {
    --pad: 0.6rem;
    grid-template: "header" auto "parcels" auto "map" minmax(0, 1fr) "middle" auto "controls" auto / minmax(0, 1fr);
  }

  h1 { font-size: 1.15rem }
  .clock { font-size: 1.3rem }
  .parcels { display: flex; justify-content: space-between; padding-bottom: var(--pad); font-size: 0.85rem }
  .parcels li { gap: 0.25rem }
  .parcels small, .key { display: none }
  .briefing { gap: 0.3rem; padding-top: var(--pad); font-size: 0.9rem }
  .briefing .lead { font-size: 1.2rem }
}
