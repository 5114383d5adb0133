@import "stet/look";

@palette { color: #ffc94d; gray: cool }

:root {
  --night: #12152b;
  --raised: #1e2242;
  --edge: #32375f;
  --cream: #fff6e2;
  --dim: #aaa9c8;
  --gold: #ffc94d;
  --mint: #8be0b0;
  --rose: #ff9d9d;
  --font-heading: "Iowan Old Style", "Palatino Linotype", Palatino, Georgia, serif;
  --radius: 10px;
  color-scheme: dark;
}

body, main, dialog { background: var(--night); color: var(--cream) }
h1, h2, h3, p { margin: 0 }
.muted, small { color: var(--dim) }
button { touch-action: manipulation }
button:not(.primary, .ghost, .plain) { background: var(--raised); border-color: var(--edge) }
button.primary { background: var(--gold); color: var(--night) }

.map { position: relative; overflow: hidden; min-height: 0; background: #1b1f3b }
.map canvas { position: absolute; inset: 0; width: 100%; height: 100% }

/* The map fills the window, with everything else in a column beside it. */
.game {
  --pad: 1.1rem;
  display: grid;
  grid-template:
    "map header" auto
    "map parcels" auto
    "map middle" minmax(0, 1fr)
    "map controls" auto / minmax(0, 1fr) 21rem;
  height: 100dvh;
  padding: 0;
  font-variant-numeric: tabular-nums;
}

/* The rows don't depend on the plan, so that the offers stay where they are as it grows. */
.game.planning {
  grid-template:
    "map header" auto
    "map parcels" auto
    "map plan" minmax(0, 4fr)
    "map middle" minmax(0, 5fr)
    "map controls" auto / minmax(0, 1fr) 21rem;
}

@media (min-aspect-ratio: 1.001) and (min-height: 36.01rem) {
  .game.planning:not(:has(.offer)) { grid-template-rows: auto auto minmax(0, 1fr) auto auto }
}

.game > .map { grid-area: map }

.game > header {
  grid-area: header;
  display: grid;
  grid-template-columns: minmax(0, 1fr) auto auto;
  align-items: center;
  gap: 0;
  padding: var(--pad);
}

h1 { grid-column: 1; font-size: 1.35rem; line-height: 1.2; white-space: nowrap }
.city { grid-column: 1; color: var(--dim); font-size: 0.85rem }

.clock {
  grid-area: 1 / 2 / span 2;
  font-size: 1.7rem;
  font-weight: 700;
  line-height: 1;
  text-align: end;
}

.clock small { display: block; font-size: 0.7rem; letter-spacing: 0.1em; text-transform: uppercase }

.menu-button { grid-area: 1 / 3 / span 2; margin-inline: 0.5rem -0.4rem }

.paused {
  position: absolute;
  top: 0.7rem;
  left: 50%;
  padding: 0.2rem 0.9rem;
  border-radius: 1rem;
  background: var(--cream);
  color: var(--night);
  font-weight: 700;
  translate: -50%;
  pointer-events: none;
}

/* A frame and a tab say that this isn't the sky as it is now. */
.look-ahead {
  position: absolute;
  inset: 0;
  display: grid;
  place-items: start center;
  border: 3px solid var(--mint);
  pointer-events: none;
}

.look-ahead span {
  padding: 0 0.7rem 0.1rem;
  border-radius: 0 0 var(--radius) var(--radius);
  background: var(--mint);
  color: var(--night);
  font-weight: 700;
  white-space: nowrap;
}

.menu { width: 34rem; border: 1px solid var(--edge) }
.menu h2 { outline: none }
.menu label { align-self: center; margin-inline-end: auto }
.menu ul { display: grid; gap: 0.4rem; margin-block: 0.8rem; padding-inline-start: 1.1rem }
.menu footer { display: flex; flex-wrap: wrap; justify-content: end; gap: 0.5rem; margin-top: 1rem }

@media (hover: none) {
  .menu .shortcuts { display: none }
}

@media (max-aspect-ratio: 1), (max-height: 36rem) {
  .game { --pad: 0.6rem }
  h1 { font-size: 1.15rem }
  .clock { font-size: 1.3rem }
  .look-ahead { font-size: 0.85rem }
}

@media (max-height: 36rem) {
  .game.planning {
    grid-template:
      "map header header" auto
      "map parcels parcels" auto
      "map plan middle" minmax(0, 1fr)
      "map controls controls" auto / minmax(0, 1fr) 8.75rem 12.25rem;
  }
}

/* On a tall screen the map goes in the middle, and the controls go under the thumb. */
@media (max-aspect-ratio: 1) {
  .game {
    grid-template:
      "header" auto
      "parcels" auto
      "map" minmax(0, 1fr)
      "middle" auto
      "controls" auto / minmax(0, 1fr);
  }

  /* With the plan beside it, a phone's map stays tall, and so isn't turned from how it is in play. */
  .game.planning {
    grid-template:
      "header header" auto
      "parcels parcels" auto
      "map plan" minmax(0, 5fr)
      "middle middle" minmax(0, 3fr)
      "controls controls" auto / minmax(0, 1fr) 8.75rem;
  }
}
