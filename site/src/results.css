/* The two journeys stand side by side, and their rows line up. */
.results {
  display: grid;
  grid-template-columns: repeat(2, minmax(0, 1fr));
  grid-template-rows: auto auto auto auto 1fr auto;
  gap: 0.6rem 1.5rem;
  max-width: 120rem;
  min-height: 100dvh;
  margin-inline: auto;
  padding: 1.1rem 1.5rem 0;
  font-variant-numeric: tabular-nums;
}

.results > header, .results > footer {
  grid-column: 1 / -1;
  display: flex;
  align-items: center;
  gap: 0.75rem 1rem;
}

.results > header { flex-wrap: wrap; justify-content: space-between; padding-bottom: 0.4rem }
h1 { color: var(--gold); font-size: 2.1rem; outline: none }
.actions { display: flex; flex-wrap: wrap; gap: 0.5rem }
.actions button { min-height: 2.75rem }

.journey { grid-row: span 4; display: grid; grid-template: subgrid / minmax(0, 1fr) }

.journey > header {
  display: flex;
  align-items: baseline;
  justify-content: space-between;
  gap: 1rem;
}

.journey h2 { font-size: 1.2rem }
.journey header p { color: var(--dim); white-space: nowrap }
.journey header b { color: var(--cream); font-size: 1.2rem }

.journey :global(.map) {
  width: 100%;
  aspect-ratio: 3 / 2;
  max-height: max(100dvh - 22rem, 14rem);
  border-radius: var(--radius);
}

.timeline { position: relative; height: 1.1rem; margin-inline: 0.4rem; background: var(--raised) }
.timeline span { position: absolute; inset-block: 0; background: currentColor }

.timeline .waiting {
  background: repeating-linear-gradient(135deg, #6d6c8c 0 2px, transparent 2px 5px);
}

.timeline i {
  position: absolute;
  inset-block: -0.25rem;
  width: 2px;
  background: white;
  translate: -1px;
}

.timeline .delivery::after {
  content: "";
  position: absolute;
  z-index: 1;
  top: 50%;
  width: 0.9rem;
  height: 0.9rem;
  border: 2px solid var(--night);
  background: var(--gold);
  rotate: 45deg;
  translate: -50% -50%;
}

.legs {
  display: flex;
  flex-wrap: wrap;
  align-content: start;
  gap: 0.3rem;
  margin: 0;
  padding: 0;
  list-style: none;
}

.legs li { margin: 0 }

.leg {
  display: flex;
  align-items: center;
  gap: 0.35rem;
  padding: 0.2rem 0.6rem;
  border: 1px solid transparent;
  border-radius: 1rem;
  background: var(--raised);
  font-size: 0.85rem;
}

.leg.delivery { color: var(--gold); font-weight: 700 }
.leg:hover, .leg[aria-current="true"] { border-color: var(--dim) }

.results > footer {
  position: sticky;
  z-index: 2;
  bottom: 0;
  padding-block: 0.7rem;
  background: var(--night);
}

footer button { min-width: 8.5rem }
footer input { flex: 1; min-width: 0 }
.replay-tick { min-width: 4rem; text-align: end; white-space: nowrap }

/* On a phone the maps are turned on their sides, as the game's own map was. */
@media (max-aspect-ratio: 1) {
  .results { column-gap: 0.5rem; padding-inline: 0.6rem }
  h1 { font-size: 1.7rem }
  .actions { display: grid; grid-template-columns: 1fr 1fr; width: 100% }
  .journey > header { flex-direction: column; gap: 0 }
  .journey h2 { font-size: 1rem }
  .journey :global(.map) { aspect-ratio: 2 / 3; max-height: none }
}
