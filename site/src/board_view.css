.board {
  grid-area: middle;
  display: flex;
  flex-direction: column;
  min-height: 0;
  margin-top: var(--pad);
  border-top: 1px solid var(--edge);
}

.board > header { display: grid; gap: 0.1rem; padding: 0.8rem var(--pad) 0.5rem }
.board h2 { display: flex; align-items: center; gap: 0.5rem; font-size: 1.2rem }

.board ol {
  display: grid;
  align-content: start;
  gap: 0.25rem;
  margin: 0;
  padding: 0.2rem var(--pad);
  overflow: auto;
  list-style: none;
  scrollbar-width: thin;
}

.board li { margin: 0 }

.connection {
  display: grid;
  grid-template: "blimp name when" auto "blimp passes when" auto / auto minmax(0, 1fr) auto;
  align-content: center;
  align-items: center;
  gap: 0 0.6rem;
  width: 100%;
  min-height: 2.85rem;
  padding: 0.15rem 0.7rem;
  border: 1.5px solid transparent;
  border-radius: var(--radius);
  background: var(--raised);
  line-height: 1.2;
  text-align: start;
}

.connection:hover { border-color: var(--edge) }
.connection[aria-pressed="true"] { border: 1.5px dashed var(--cream) }

/* Step comes and goes in a place of its own, so that no row moves under the pointer. */
.connection.aimed {
  grid-template: "blimp name step when" auto "blimp passes passes ." auto / auto minmax(0, 1fr) auto auto;
  border: 1.5px solid white;
  background: #343a6b;
}

/* A mouse sends no click if what it went down on has gone, so it goes down on the row instead. */
.step-label {
  grid-area: step;
  padding-inline: 0.35em;
  border-radius: 0.35em;
  background: var(--gold);
  color: var(--night);
  font-size: 0.85em;
  font-weight: 700;
  pointer-events: none;
}

.connection :global(.swatch) { grid-area: blimp }
.connection b { grid-area: name }
.connection .when { grid-area: when; color: var(--dim); white-space: nowrap }
.connection.open .when { color: var(--cream); font-weight: 700 }
.connection .passes { grid-area: passes }
.board > header .passes { min-height: 1lh }

.board h3 {
  padding: 0 var(--pad) 0.2rem;
  color: var(--dim);
  font: 600 0.7rem var(--font-sans);
  letter-spacing: 0.1em;
  text-transform: uppercase;
}

.passes { color: var(--gold); white-space: normal }

@media (max-aspect-ratio: 1), (max-height: 36rem) {
  .board { margin: 0 }
  .board > header { display: flex; align-items: center; gap: 0.6rem }
  .board h2 { font-size: 1rem; white-space: nowrap }
  .board h3 { display: none }

  /* There's always room for two lines, so that the map keeps its size from deck to deck. */
  .board > header { min-height: 2.25rem; padding-block: 0.2rem 0 }
  .board > header .passes { font-size: 0.8rem; line-height: 1.15 }
}

@media (max-aspect-ratio: 1) {
  .board ol {
    grid-auto-flow: column;
    grid-auto-columns: 11.2rem;
    overflow-y: hidden;
    scroll-padding-inline: var(--pad);
    scrollbar-width: none;
  }

  .connection {
    grid-template-areas: "blimp name when" "passes passes passes";
    min-height: 3.5rem;
    gap: 0 0.35rem;
    padding: 0 0.45rem;
    font-size: 0.85rem;
  }

  /* The longest names leave room for Step only in place of the swatch. */
  .connection.aimed {
    grid-template: "name step when" auto "passes passes passes" auto / minmax(0, 1fr) auto auto;
    gap: 0 0.2rem;
  }

  .connection.aimed :global(.swatch) { display: none }
  .connection .passes { font-size: 0.8rem; line-height: 1.15 }
}
