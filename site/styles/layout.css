/* The frame of the page. On a wide screen the form and the preview each scroll by themselves. */
:root {
  --radius: 10px;
  --font-heading: "Iowan Old Style", Charter, "Bitstream Charter", Georgia, serif;
}

.app :where(h1, h2, h3, h4, p, ul, dl, dd, fieldset) { margin: 0 }

.masthead {
  display: flex;
  flex-wrap: wrap;
  align-items: center;
  gap: 0.5rem 2rem;
  padding: 0.6rem 1.25rem;
  border-bottom: 1px solid var(--border);
  background: var(--card);

  h1 { display: flex; align-items: center; gap: 0.6rem; font-size: 1.3rem; letter-spacing: 0 }

  h1 svg {
    width: 2rem;
    height: 2rem;
    padding: 0.3rem;
    border-radius: 50%;
    background: var(--primary);
    color: var(--primary-foreground);
  }
}

.steps {
  gap: 0.25rem;
  border: 0;
  box-shadow: none;
  counter-reset: step;

  [role="tab"] { gap: 0.45rem; margin: 0; padding: 0 0.8rem 0 0.45rem; border: 0; border-radius: 2rem; box-shadow: none }
  [aria-selected="true"] { background: color-mix(in srgb, var(--primary) 13%, transparent) }

  [role="tab"]::before {
    counter-increment: step;
    content: counter(step) / "";
    width: 1.4rem;
    border-radius: 50%;
    background: var(--muted);
    font-size: 0.78rem;
    line-height: 1.4rem;
  }

  [aria-selected="true"]::before { background: var(--primary); color: var(--primary-foreground) }
}

.files { --gap: 0.1rem }

.notice {
  display: flex;
  align-items: center;
  justify-content: center;
  gap: 0.9rem;
  padding: 0.4rem 1.25rem;
  border-bottom: 1px solid var(--border);
  background: color-mix(in srgb, #f0b43c 20%, var(--card));
  font-size: 0.9rem;

  button { flex: none }
}

.step { padding: 0 }
.panel, .desk { outline: none }
.panel { display: grid; align-content: start; gap: 1.25rem; padding: 1.25rem; background: var(--card) }

@media screen and (min-width: 60rem) {
  .app { display: flex; flex-direction: column; height: 100dvh }
  main { flex: 1; min-height: 0 }
  .step, .workspace, .desk { height: 100% }
  .workspace { display: grid; grid-template: 100% / clamp(23rem, 28vw, 26rem) minmax(0, 1fr) }
  .panel { border-inline-end: 1px solid var(--border) }
  .panel, .stage, .desk { position: relative; overflow-y: auto }
}

/* On a narrow screen the preview comes first, and its drawing stays in view above the form. */
@media screen and (width < 60rem) {
  html { scroll-padding-top: min(64vw, 36dvh) }
  .masthead { gap: 0.4rem 0; padding: 0.5rem 0.75rem }
  .masthead h1 { font-size: 1.05rem }
  .steps { order: 1; width: 100%; justify-content: space-between; gap: 0 }
  .steps [role="tab"] { gap: 0.3rem; padding: 0 0.5rem 0 0.3rem; font-size: 0.85rem }
  .files button { padding-inline: 0.5rem }
  .files span { position: absolute; clip-path: inset(50%); width: 1px; overflow: hidden }
  .notice { padding-inline: 0.75rem; font-size: 0.8rem }

  .workspace { display: flex; flex-direction: column }
  .panel { order: 1; border-top: 1px solid var(--border) }
}
