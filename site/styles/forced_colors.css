/* High contrast mode drops the tints and shadows that mark whatever is chosen or current. */
@media (forced-colors: active) {
  .steps [aria-selected="true"], .sizes label:has(:checked) {
    forced-color-adjust: none;
    border-color: Highlight;
    outline-color: CanvasText;
    background: Highlight;
    color: HighlightText;
  }

  .steps [aria-selected="true"]::before { background: none; color: inherit }

  /* These hold more than a name, so they get a thick edge and keep the theme's colors. Their
     padding makes room for it, so that choosing moves nothing. */
  .scenes [aria-selected="true"], .options label:has(:checked), .place.shown {
    forced-color-adjust: auto;
    border: 4px solid Highlight;
  }

  .scenes [aria-selected="true"] { padding: calc(0.3rem - 3px) }
  .options label:has(:checked) { padding: calc(0.35rem - 3px) calc(0.65rem - 3px) }
  .place.shown { padding: calc(0.6rem - 3px) calc(0.75rem - 3px) calc(0.85rem - 3px) }
}
