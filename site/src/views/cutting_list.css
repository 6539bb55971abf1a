.piece, .named { display: inline-flex; align-items: center; gap: 0.5rem; vertical-align: middle; }
.piece { font-weight: 700; }

/* A fabric's name is all that wraps, so a size always stays on one line. */
.named { white-space: normal; overflow-wrap: anywhere; }
.named :global(svg) { flex: none; }

:is(.cutting-list, .border-list) :global(:is(td, th)) {
  height: auto;
  padding-block: 0.25rem;
  background: white;
  white-space: nowrap;
}

/* In a narrow list each row is a card, with the piece and its fabric above its two sizes. */
:is(.cutting-list, .border-list) {
  :global(td) { flex: 1 1 40%; min-width: min-content; }
  :global(td:nth-child(2)) { order: -1; }
  :global(td:nth-child(2)::before) { content: none; }
}

/* The sheet never gets as wide as `in-pane` asks of a table, but from here on it's wide enough. */
@media (width >= 75rem) {
  .cutting-list, .border-list { container-type: normal; }
}

/* At the usual size, ⅜ is too easily taken for ⅝. */
b { font-size: 1.3em; }

/* On paper, each piece has a box to tick once it's cut. */
@media print {
  .piece::before { content: ""; width: 0.8em; height: 0.8em; border: 1px solid; }
}
