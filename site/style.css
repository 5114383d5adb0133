@import "stet/look";

@palette { color: #ffc94d; gray: cool }

:root {
  --night: #12152b;
  --raised: #1e2242;
  --edge: #32375f;
  --cream: #fff6e2;
  --dim: #aaa9c8;
  --gold: #ffc94d;
  --mint: #8be0b0;
  --font-heading: "Iowan Old Style", "Palatino Linotype", Palatino, Georgia, serif;
  --radius: 10px;
  color-scheme: dark;
}

body, main, dialog { background: var(--night); color: var(--cream) }
h1, h2, h3, p { margin: 0 }
.muted, small { color: var(--dim) }
button { touch-action: manipulation }
button:not(.primary, .ghost, .plain) { background: var(--raised); border-color: var(--edge) }
button.primary { background: var(--gold); color: var(--night) }

.map { position: relative; overflow: hidden; min-height: 0; background: #1b1f3b }
.map canvas { position: absolute; inset: 0; width: 100%; height: 100% }

/* The map fills the window, with everything else in a column beside it. */
.game {
  --pad: 1.1rem;
  display: grid;
  grid-template:
    "map header" auto
    "map parcels" auto
    "map middle" minmax(0, 1fr)
    "map controls" auto / minmax(0, 1fr) 21rem;
  height: 100dvh;
  padding: 0;
  font-variant-numeric: tabular-nums;
}

.game > .map { grid-area: map }

.game > header {
  grid-area: header;
  display: grid;
  grid-template-columns: minmax(0, 1fr) auto auto;
  align-items: center;
  gap: 0;
  padding: var(--pad);
}

h1 { grid-column: 1; font-size: 1.35rem; line-height: 1.2; white-space: nowrap }
.city { grid-column: 1; color: var(--dim); font-size: 0.85rem }

.clock { grid-area: 1 / 2 / span 2; font-size: 1.7rem; font-weight: 700; line-height: 1; text-align: end }
.clock small { display: block; font-size: 0.7rem; letter-spacing: 0.1em; text-transform: uppercase }

.menu-button { grid-area: 1 / 3 / span 2; margin-inline: 0.5rem -0.4rem }

.paused { position: absolute; top: 0.7rem; left: 50%; padding: 0.2rem 0.9rem; border-radius: 1rem; background: var(--cream); color: var(--night); font-weight: 700; translate: -50%; pointer-events: none }

.parcels { grid-area: parcels; display: grid; gap: 0.3rem; margin: 0; padding: 0 var(--pad) }
.parcels li { display: flex; align-items: center; gap: 0.5rem; margin: 0; color: var(--gold) }
.parcels li.delivered { color: var(--mint) }
.parcels small { margin-inline-start: auto }

.briefing { grid-area: middle; display: grid; align-content: start; gap: 0.8rem; padding: 1.6rem var(--pad) 0; overflow: auto }
.briefing .tips { margin: 0.4rem 0; padding: 0.8rem 0; border-block: 1px solid var(--edge); list-style: none; line-height: 1.8 }
.briefing .tips b { color: var(--gold) }
.briefing .record { color: var(--mint) }
.briefing .lead { font: italic 1.5rem / 1.25 var(--font-heading) }

.board { grid-area: middle; display: flex; flex-direction: column; min-height: 0; margin-top: var(--pad); border-top: 1px solid var(--edge) }
.board > header { display: grid; gap: 0.1rem; padding: 0.8rem var(--pad) 0.5rem }
.board h2 { display: flex; align-items: center; gap: 0.5rem; font-size: 1.2rem }
.board ol { display: grid; align-content: start; gap: 0.25rem; margin: 0; padding: 0.2rem var(--pad); overflow: auto; list-style: none; scrollbar-width: thin }
.board li { margin: 0 }

.connection {
  display: grid;
  grid-template: "blimp name when" auto "blimp passes when" auto / auto minmax(0, 1fr) auto;
  align-content: center;
  align-items: center;
  gap: 0 0.6rem;
  width: 100%;
  height: 2.85rem;
  padding: 0 0.7rem;
  border: 1.5px solid transparent;
  border-radius: var(--radius);
  background: var(--raised);
  line-height: 1.2;
  text-align: start;
}

.connection:hover { border-color: var(--edge) }
.connection[aria-pressed="true"] { border: 1.5px dashed var(--cream) }
.connection.aimed { border: 1.5px solid white; background: #343a6b }
.connection .swatch { grid-area: blimp }
.connection b { grid-area: name }
.connection .when { grid-area: when; color: var(--dim); white-space: nowrap }
.connection.open .when { color: var(--cream); font-weight: 700 }
.connection .passes { grid-area: passes }
.board > header .passes { min-height: 1lh }
.board h3 { padding: 0 var(--pad) 0.2rem; color: var(--dim); font: 600 0.7rem var(--font-sans); letter-spacing: 0.1em; text-transform: uppercase }
.passes { overflow: hidden; color: var(--gold); text-overflow: ellipsis; white-space: nowrap }

/* A ship's swatch is a little envelope, and a tower's is a little tower. */
.swatch { display: inline-block; flex: none; width: 1.4rem; height: 0.7rem; border-radius: 60% 45% 45% 60% / 50% }
.swatch.tower { height: 1.1rem; border-radius: 0; clip-path: polygon(50% 0, 75% 35%, 62% 35%, 70% 100%, 30% 100%, 38% 35%, 25% 35%) }

.controls { grid-area: controls; display: flex; flex-wrap: wrap; gap: 0.5rem; padding: var(--pad) }
.controls button { flex: 1; min-width: 0; min-height: 2.75rem; padding-inline: 0.6rem }
.controls .skip span:not(.key) { overflow: hidden; text-overflow: ellipsis; white-space: nowrap }
.controls .pause { flex: 0 0 7rem }
.controls .step { flex-basis: 100%; min-height: 3.75rem; font-size: 1.1rem; font-weight: 700 }
.controls .step[aria-disabled="true"] { background: var(--raised); color: var(--dim); opacity: 1; outline-color: var(--dim) }

.menu { width: 34rem; border: 1px solid var(--edge) }
.menu h2 { outline: none }
.menu ul { display: grid; gap: 0.4rem; margin-block: 0.8rem; padding-inline-start: 1.1rem }
.menu footer { display: flex; flex-wrap: wrap; justify-content: end; gap: 0.5rem; margin-top: 1rem }

.key { font-size: 0.8rem }
.key kbd { background: none; color: inherit; border-color: currentColor; box-shadow: none }

@media (hover: none) {
  .key, .menu .shortcuts { display: none }
}

/* On a phone the map goes in the middle, and the controls go under the thumb. */
@media (max-aspect-ratio: 1) {
  .game {
    --pad: 0.6rem;
    grid-template: "header" auto "parcels" auto "map" minmax(0, 1fr) "middle" auto "controls" auto / minmax(0, 1fr);
  }

  h1 { font-size: 1.15rem }
  .clock { font-size: 1.3rem }
  .parcels { display: flex; justify-content: space-between; padding-bottom: var(--pad); font-size: 0.85rem }
  .parcels li { gap: 0.25rem }
  .parcels small, .key { display: none }
  .board { margin: 0; border: 0 }
  .board > header { display: flex; align-items: baseline; gap: 0.6rem; padding-block: 0.4rem 0.2rem }
  .board h3 { display: none }
  .board h2 { font-size: 1rem; white-space: nowrap }
  .board ol { grid-auto-flow: column; grid-auto-columns: 9.6rem; height: 3.3rem; overflow-y: hidden; scrollbar-width: none }
  .connection { gap: 0 0.35rem; padding: 0 0.45rem; font-size: 0.85rem }
  .controls { padding-top: 0.3rem }
  .controls .step { min-height: 3.25rem }
  .briefing { gap: 0.3rem; padding-top: var(--pad); font-size: 0.9rem }
  .briefing .lead { font-size: 1.2rem }
  .briefing .tips, .briefing .muted { display: none }
}
