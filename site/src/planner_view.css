.plan, .offers {
  display: flex;
  flex-direction: column;
  min-height: 0;
  border-top: 1px solid var(--edge);
  outline: none;
}

.plan { grid-area: plan; margin-top: var(--pad) }
.offers { grid-area: middle }

.plan header {
  display: flex;
  flex: none;
  align-items: center;
  justify-content: space-between;
  height: 2.5rem;
  padding-inline: var(--pad) 0.3rem;
}

h2 { font-size: 1.2rem; white-space: nowrap }

h3 {
  padding: 0.6rem var(--pad) 0.2rem;
  color: var(--dim);
  font: 600 0.7rem var(--font-sans);
  letter-spacing: 0.1em;
  text-transform: uppercase;
}

p { padding: 0.5rem var(--pad); font-size: 0.9rem }

ol {
  display: grid;
  align-content: start;
  margin: 0;
  padding: 0.2rem var(--pad);
  overflow: auto;
  list-style: none;
  scrollbar-width: thin;
}

li { margin: 0 }
.when { font-weight: 700; white-space: nowrap }
.passes, .delivery { color: var(--gold) }

.plan ol { padding-inline-end: 0.5rem }

.entry {
  display: grid;
  grid-template-columns: 1.4rem auto minmax(0, 1fr) auto;
  align-items: center;
  gap: 0 0.6rem;
  line-height: 1.2;
}

.entry .facts { display: flex; flex-direction: row-reverse; align-items: baseline; gap: 0.4rem }
.entry button { width: 2rem; height: 1.8rem; min-height: 0; padding: 0; outline-offset: -2px }
.entry.broken .when { color: var(--rose); white-space: normal }
.entry.broken ~ .entry b { color: var(--dim) }

.offers ol { gap: 0.25rem }

.offer {
  display: grid;
  grid-template: "blimp name when" auto "blimp passes passes" auto / 1.4rem minmax(0, 1fr) auto;
  align-content: center;
  align-items: center;
  gap: 0 0.6rem;
  width: 100%;
  min-height: 2.75rem;
  padding: 0.15rem 0.7rem;
  border: 1.5px solid transparent;
  border-radius: var(--radius);
  background: var(--raised);
  line-height: 1.2;
  text-align: start;
  white-space: normal;
}

.offer:hover { border-color: var(--edge) }
.offer > :global(.swatch) { grid-area: blimp }
.offer .passes { grid-area: passes }
.offer .passes span { white-space: nowrap }

/* Here the plan is a narrow column, so each entry's tick goes under its name. */
@media (max-aspect-ratio: 1), (max-height: 36rem) {
  .plan { margin: 0; font-size: 0.85rem }
  .plan ol { padding-inline-end: 0 }
  .plan header { padding-inline-end: 0 }
  h2 { font-size: 1rem }

  .entry {
    grid-template: "blimp name remove" auto "blimp facts remove" auto / 0.55rem minmax(0, 1fr) auto;
    gap: 0;
  }

  .entry > :global(.swatch) {
    grid-area: blimp;
    width: 0.2rem;
    height: 1.8rem;
    border-radius: 0.1rem;
    clip-path: none;
  }

  .entry .when { font-weight: 400 }
  .entry b { grid-area: name; align-self: end }
  .entry .facts { grid-area: facts; align-self: start; flex-direction: row }
  .entry button { grid-area: remove; width: 2.1rem; height: 2.35rem }
}

@media (min-aspect-ratio: 1.001) and (max-height: 36rem) {
  .offer { font-size: 0.85rem; gap: 0 0.35rem; padding-inline: 0.45rem }
}
