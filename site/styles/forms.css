/* The forms in the side panel. */
.panel {
  fieldset { min-width: 0; padding: 0; border: 0 }
  legend { margin-bottom: 0.4rem; padding: 0; font-size: 0.95rem; font-weight: 600 }
  small { color: var(--muted-foreground); font-size: 0.8rem; font-weight: 400 }
  .intro { color: var(--muted-foreground); font-size: 0.9rem }
}

.options, .sizes {
  label {
    position: relative;
    margin: 0;
    border: 1px solid var(--border);
    border-radius: 8px;
    cursor: pointer;
  }

  label:hover { background: var(--muted) }
  label:has(:focus-visible) { outline: 2px solid var(--ring); outline-offset: 1px }
}

.options {
  display: grid;
  gap: 0.3rem;

  label { display: flex; align-items: center; gap: 0.65rem; padding: 0.35rem 0.65rem }
  .option-name { flex: 1; display: grid; line-height: 1.3 }
  .effect + .effect { margin-inline-start: -0.4rem }
  b { font-weight: 500 }

  label:has(:checked) {
    border-color: var(--primary);
    background: color-mix(in srgb, var(--primary) 9%, transparent);
  }
}

.sizes {
  display: flex;
  flex-direction: row;
  flex-wrap: wrap;
  gap: 0.2rem;

  /* Each number has a row of its own, even when it's empty, so that choosing moves nothing. */
  label {
    flex: 1;
    display: grid;
    grid-template: "added" 1.1rem "name" auto "removed" 1.1rem / auto;
    place-items: center;
    gap: 0;
    min-width: max-content;
    padding: 0.15rem 0;
    font-size: 0.85rem;
  }

  label:has(:checked) { border-color: var(--primary); background: var(--primary); color: var(--primary-foreground) }

  /* The radio button is unseen, and covers its label. */
  input { position: absolute; inset: 0; width: 100%; height: 100%; margin: 0; opacity: 0 }
  .option-name { grid-area: name }
  .effect { padding-inline: 0.2rem }
  .effect[data-status="concern"] { grid-area: added }
  .effect[data-status="fine"] { grid-area: removed }
  .overload { flex-basis: 100% }
}

.overload { color: var(--status); font-size: 0.8rem; font-weight: 600 }

.effect {
  padding: 0 0.3rem;
  border-radius: 1rem;
  background: color-mix(in srgb, var(--status) 14%, var(--card));
  color: var(--status);
  font-size: 0.72rem;
  font-weight: 700;
  line-height: 1.5;
}

.slider {
  display: grid;
  gap: 0.2rem;

  p { display: flex; justify-content: space-between }
  b { font-size: 0.95rem; font-weight: 600 }
  input { width: 100% }
}

.fields { display: grid; gap: 0.8rem }

.field {
  display: grid;
  grid-template-columns: 1fr 6.5rem;
  gap: 0 0.75rem;
  margin: 0;

  .field-name { grid-area: 1 / 1; display: flex; flex-wrap: wrap; align-items: center; gap: 0 0.4rem }
  .input { grid-area: 1 / 2 / 3; align-self: start; padding-inline-end: 0.6rem; color: var(--muted-foreground) }
  input { min-width: 0; color: var(--foreground); font-variant-numeric: tabular-nums; text-align: end }
  &.approach { grid-template-columns: 1fr 8.5rem }
  select { grid-area: 1 / 2 / 3; align-self: start; min-width: 0 }
  small { grid-area: 2 / 1; line-height: 1.3 }
  small.problem { color: var(--destructive); font-weight: 500 }
}

.places { display: grid; gap: 0.75rem; outline: none }

.place {
  padding: 0.6rem 0.75rem 0.85rem;
  border: 1px solid var(--border);
  border-radius: var(--radius);

  &.shown { border-color: var(--primary); box-shadow: 0 0 0 1px var(--primary) }
  header { display: flex; align-items: center; gap: 0.4rem; margin-bottom: 0.75rem }
  header input { flex: 1; width: 0; font-weight: 600 }
  .pills { flex-direction: column; align-items: end }
}

.suggest:enabled { border-color: var(--primary); color: var(--primary-text) }

.suggestion {
  h2, .pairs, p { margin-bottom: 1rem }
  h2 { outline: none }
  h3 { font-size: 1rem }
  .relabeled { display: flex; flex-wrap: wrap; align-items: center; gap: 0.2rem 0.4rem }
  .pills { justify-content: end }
  .points { margin-bottom: 1rem; font-size: 0.9rem }
  .points h3 { margin-bottom: 0.5rem }
  .points p { margin: 0; overflow-wrap: anywhere }
}
