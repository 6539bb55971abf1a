.piece, .named { display: inline-flex; align-items: center; gap: 0.5rem; vertical-align: middle; }
.piece { font-weight: 700; }
:is(.cutting-list, .border-list) :global(:is(td, th)) { height: auto; padding-block: 0.25rem; background: white; }

/* At the usual size, ⅜ is too easily taken for ⅝. */
b { font-size: 1.3em; }

/* On paper, each piece has a box to tick once it's cut. */
@media print {
  .piece::before { content: ""; width: 0.8em; height: 0.8em; border: 1px solid; }
}
