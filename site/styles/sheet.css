/* The supplier's list, on the screen and on paper. */
.desk { padding: 1rem clamp(0.5rem, 3vw, 2rem) 3rem }
.desk > * { max-width: 54rem; margin-inline: auto }
.sheet-tools { margin-bottom: 1rem }

.sheet {
  padding: clamp(1rem, 4vw, 2.75rem);
  border: 1px solid var(--border);
  border-radius: 4px;
  background: var(--card);
  box-shadow: 0 2px 14px #0000000d;
  overflow-wrap: anywhere;

  > * + * { display: block; margin-top: 1.6rem }
  header { display: grid; gap: 0.4rem }
  h2 { font-size: 1.8rem; letter-spacing: 0 }
  h3 { margin-bottom: 0.5rem; font-size: 1.2rem; letter-spacing: 0 }
  h4 { display: flex; justify-content: space-between; gap: 0.5rem; margin-block: 0.75rem 0.4rem; font: 600 1rem var(--font-sans) }
  .picture { border-radius: 6px }
  .picture .mark { font-size: 68px }
  .overhead { margin-top: 0.4rem; padding-top: 0.4rem; border-radius: 6px }
  .pairs { font-size: 0.9rem }
  tr { --row-background: var(--card) }
  .chosen > p { margin-top: 0.5rem }
  .gathered { margin-top: 1.5rem; font-weight: 600 }
  textarea { width: 100% }

  .halves {
    display: grid;
    grid-template-columns: repeat(auto-fill, minmax(min(17rem, 100%), 1fr));
    gap: 0.75rem 2rem;
  }
}

.points {
  ul { display: grid; gap: 0.45rem; padding: 0 }
  li { display: flex; gap: 0.5rem; margin: 0 }
  svg { flex: none; margin-top: 0.2rem; color: var(--status) }
}

/* A field can cut off its text on paper, so the notes are printed as a paragraph. */
.notes p { display: none; white-space: pre-wrap }

@media print {
  :root { color-scheme: light }
  .masthead, .notice, .sheet-tools, .notes textarea, .sheet .notes.unwritten { display: none }
  .notes p { display: block }
  .desk, .sheet { padding: 0; border: 0; box-shadow: none }
  .sheet .halves > *, .points li { break-inside: avoid }
  .sheet h3 { break-after: avoid }
}
