/* The row of scenes, the large drawing and its checks. */
.stage { padding: 1rem 1.25rem 1.5rem }

.scenes {
  display: flex;
  gap: 0.5rem;
  padding: 2px 2px 0.75rem;
  overflow-x: auto;
  border: 0;
  box-shadow: none;

  [role="tab"] {
    flex: 1 0 10rem;
    display: grid;
    grid-template: auto auto / minmax(2rem, 4.25rem) minmax(6.9rem, 1fr);
    gap: 0.15rem 0.5rem;
    max-width: 16rem;
    min-height: 4.9rem;
    height: auto;
    margin: 0;
    padding: 0.3rem;
    border: 1px solid var(--border);
    border-radius: var(--radius);
    background: var(--card);
    color: var(--foreground);
    text-align: start;
  }

  [aria-selected="true"] { border-color: var(--primary); box-shadow: 0 0 0 1px var(--primary) }
  .scene-title { align-self: end; overflow: hidden; text-overflow: ellipsis; font-weight: 600 }
  .pills { align-self: start }
}

.scene-count { padding: 0 2px 0.25rem; color: var(--muted-foreground); font-size: 0.83rem }

/* Scenes that don't fit go on further rows. The third is cut in half, to show that they scroll. */
@media screen and (min-width: 60rem) {
  .scenes { flex-wrap: wrap }

  .scene-count + .scenes {
    display: grid;
    grid-template-columns: repeat(auto-fill, minmax(10rem, 1fr));
    grid-auto-rows: max-content;
    max-height: 13.5rem;
    margin-bottom: 0.6rem;
    padding-bottom: 2px;
    overflow-y: auto;
  }
}

.thumbnail {
  grid-row: span 2;
  overflow: hidden;
  border-radius: 6px;

  /* It's wider than its box, which crops it to the sitter. */
  .picture { width: 170%; max-width: none; height: 4rem; margin-inline-start: -25% }
  .side-view + g > .front-view { display: none }
}

.scene { padding: 0 }

.drawings { display: flex; flex-wrap: wrap; gap: 0.5rem }
.drawing { flex: 3 1 26rem }

/* When there are two drawings, each fills a narrower frame. */
.drawings:has(.turn-drawing) {
  > * { container-type: size }
  .drawing .picture, .overhead { width: 100cqw; height: 100cqh }
  .drawing .mark { font-size: 74px }
}

.turn-drawing {
  flex: 2 1 22rem;

  figcaption { line-height: 2.5rem }

  /* The corner that they're usually in has a label. */
  .zoomable-buttons { inset: 0.25rem 0.25rem auto auto }
}

.drawing, .turn-drawing {
  position: relative;
  height: clamp(24rem, 100dvh - 27rem, 44rem);
  overflow: hidden;
  border: 1px solid var(--border);
  border-radius: var(--radius);

  .picture { width: 100%; height: 100% }
}

.guess-note {
  position: absolute;
  inset: 0.4rem 0.4rem auto auto;
  padding: 0.1rem 0.6rem;
  border-radius: 1rem;
  background: var(--card);
  color: var(--muted-foreground);
  font-size: 0.78rem;
}

.checks {
  display: grid;
  grid-template-columns: repeat(auto-fill, minmax(min(17rem, 100%), 1fr));
  gap: 0.4rem;
  margin: 0.75rem 0 0;
  padding: 0;

  li {
    display: grid;
    grid-template-columns: auto 1fr;
    align-content: start;
    gap: 0.1rem 0.5rem;
    margin: 0;
    padding: 0.5rem 0.65rem;
    border-radius: var(--radius);
  }

  li:not([data-status="fine"]) { background: color-mix(in srgb, var(--status) 9%, transparent) }
  svg { margin-top: 0.15rem; color: var(--status) }
  h3 { font: 600 0.9rem / 1.4 var(--font-sans); letter-spacing: 0 }
  .word { margin-inline-start: 0.2rem; color: var(--status); font-size: 0.75rem }
  p { grid-column: 2; color: var(--muted-foreground); font-size: 0.83rem; line-height: 1.35 }
}

.turn-remark { padding: 0.4rem 0.75rem; color: var(--muted-foreground); font-size: 0.83rem }

@media screen and (width < 60rem) {
  .stage, .scene, .drawings { display: contents }
  .drawings { --pinned-height: min(62.5vw, 34dvh); --turn-height: min(100vw + 2.5rem, 23rem) }
  .scene-count { padding: 0.5rem 0.75rem 0 }
  .scenes { padding: 0.6rem 0.75rem }
  .scenes [role="tab"] { flex-shrink: 0; flex-basis: 11rem }

  .drawing {
    position: sticky;
    top: 0;
    z-index: 2;
    height: var(--pinned-height);
    border-width: 1px 0;
    border-radius: 0;

    .picture .mark { font-size: 74px }

    /* The corner that they're usually in has a label. */
    .zoomable-buttons { inset: 0.25rem auto auto 0.25rem }
    .zoomable-buttons [aria-disabled="true"] { display: none }
  }

  .drawing, .turn-drawing { flex: none }
  .turn-drawing { height: var(--turn-height); border-width: 0 0 1px; border-radius: 0; isolation: isolate }

  /* While a corridor width has the focus, the drawing from above stays in view instead. It takes the
     same frame, so that it covers no field, and its margin keeps the form from moving. */
  .workspace:has([data-measure="corridor"]:focus-within) .drawings:has(.turn-drawing) {
    .drawing { position: relative; z-index: 0 }

    .turn-drawing {
      position: sticky;
      top: 0;
      z-index: 2;
      height: var(--pinned-height);
      margin-bottom: calc(var(--turn-height) - var(--pinned-height));

      /* For its labels to be read in that frame, they're enlarged, and the caption goes beside it. */
      .plan .mark text { font-size: 1.27em; translate: 0 -0.2em }
      .overhead { grid-template: 100% / 6.25rem minmax(0, 1fr) }
      figcaption { padding: 0.5rem 0.25rem 0 0.75rem; line-height: 1.3 }

      /* Pressing one would take the focus, and so the drawing, away. */
      .zoomable-buttons { display: none }
    }
  }

  .guess-note { display: none }
  .checks { display: flex; margin: 0; padding: 0.6rem 0.75rem; overflow-x: auto }
  .checks li { flex: 0 0 17rem }
}
