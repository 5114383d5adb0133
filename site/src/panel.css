.parcels { grid-area: parcels; display: grid; gap: 0.3rem; margin: 0; padding: 0 var(--pad) }
.parcels li { display: flex; align-items: center; gap: 0.5rem; margin: 0; color: var(--gold) }
.parcels li.delivered { color: var(--mint) }
.parcels small { margin-inline-start: auto }
:global(.planning) .parcels { display: flex; justify-content: space-between; font-size: 0.85rem }
:global(.planning) .parcels li { gap: 0.25rem }
:global(.planning) .parcels small { display: none }

.briefing {
  grid-area: middle;
  display: grid;
  align-content: start;
  gap: 0.8rem;
  padding: 1.6rem var(--pad) 0;
  overflow: auto;
}

.briefing .tips {
  margin: 0.4rem 0;
  padding: 0.8rem 0;
  border-block: 1px solid var(--edge);
  list-style: none;
  line-height: 1.8;
}

.briefing .tips b { color: var(--gold) }
.briefing .record { color: var(--mint) }
.briefing .lead { font: italic 1.5rem / 1.25 var(--font-heading) }

.controls { grid-area: controls; display: flex; flex-wrap: wrap; gap: 0.5rem; padding: var(--pad) }
.controls button { flex: 1; min-width: 0; min-height: 2.75rem; padding-inline: 0.6rem }
.controls .words { overflow: hidden; text-overflow: ellipsis; white-space: nowrap }
.controls .pause { flex: 0 0 7.5rem }
.controls .open-planner { flex: 0 0 7.5rem; order: -1; margin-inline-start: auto }

.controls .step, .controls .done {
  flex-basis: 100%;
  min-height: 3.75rem;
  font-size: 1.1rem;
  font-weight: 700;
}

.plan-summary { display: grid; flex: 1; order: -2; align-content: center; min-height: 2.75rem; line-height: 1.2 }
.plan-summary .outcome { color: var(--dim); font-size: 0.85rem }
.plan-summary .outcome b { white-space: nowrap }
.plan-summary .broken, .plan-summary .later { color: var(--rose) }
.plan-summary .sooner { color: var(--mint) }

.in-planner p { display: flex; flex: 0 0 100%; align-items: center; gap: 0.3rem; min-height: 2.75rem }
.in-planner .outcome { order: -1; font-weight: 700 }
.in-planner .hint { color: var(--dim); font-size: 0.85rem }

.controls .step.idle {
  background: var(--raised);
  color: var(--dim);
  opacity: 1;
  outline-color: var(--dim);
}

.key { font-size: 0.8rem }
.key :global(kbd) { background: none; color: inherit; border-color: currentColor; box-shadow: none }

@media (hover: none) {
  .key { display: none }
  .in-planner .hint { visibility: hidden }
}

@media (max-aspect-ratio: 1), (max-height: 36rem) {
  .parcels {
    display: flex;
    justify-content: space-between;
    padding-bottom: var(--pad);
    font-size: 0.85rem;
  }

  .parcels li { gap: 0.25rem }
  .parcels small, .key, .briefing .tips, .briefing .muted { display: none }
  .briefing { gap: 0.3rem; padding-top: var(--pad); font-size: 0.9rem }
  .briefing .lead { font-size: 1.2rem }

  /* The buttons share one row, and Skip and Pause keep their words only for screen readers. */
  .controls { flex-wrap: nowrap }
  .controls.in-play { flex-wrap: wrap }
  .plan-summary { flex-basis: 100%; min-height: 0; font-size: 0.85rem }
  .controls button { flex: none }
  .controls .step, .controls .done { flex: 1; min-height: 3.5rem; line-height: 1.15 }
  .controls .skip, .controls .pause { flex: 0 0 3rem; font-size: 1.2rem }

  .controls .open-planner {
    flex: 0 0 3rem;
    flex-direction: column;
    order: 0;
    gap: 0.1rem;
    padding-inline: 0;
    font-size: 0.85rem;
  }

  .in-planner .outcome { flex: 0 0 10rem; order: 0; font-size: 0.9rem }
  .in-planner .hint { display: none }
  .controls .words { position: absolute; width: 1px; clip-path: inset(50%) }
}
