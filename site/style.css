@import "stet/look";

@palette { color: #a63d2a; gray: warm }

:root {
  --font-heading: "Iowan Old Style", "Palatino Linotype", Palatino, "Liberation Serif", serif;
  --radius: 8px;
  --running-stitch: 2px dashed color-mix(in srgb, var(--primary) 45%, transparent);
  --wall: light-dark(#f6f0e4, #1d1917);

  /* The pattern is on white paper, even in dark mode. */
  --pattern-ink: #221a17;
  --cut-edge: #b8432f;
}

h1, h2, h3 { font-family: var(--font-heading); font-weight: 700; }
h2 { font-size: 1.35rem; }
h3 { font-size: 1.15rem; }

/* Some browsers ignore the patterns in an svg that has display: none. */
.definitions { position: absolute; width: 0; height: 0; }

@media screen {
  html, body { background: var(--wall); }
  .page { max-width: 86rem; margin: 0 auto; padding: 1rem clamp(1rem, 3vw, 2.5rem) 4rem; }
}

.masthead {
  display: flex;
  flex-wrap: wrap;
  align-items: baseline;
  gap: 0 1.25rem;
  margin-bottom: 1rem;
  padding-bottom: 0.4rem;
  border-bottom: var(--running-stitch);
}

.masthead h1 { font-size: clamp(1.6rem, 3vw, 2.1rem); }
.masthead p { flex: 1 1 16rem; color: var(--muted-foreground); }
.masthead [role="tablist"] { border: 0; box-shadow: none; }
.masthead [role="tab"] { font-size: 1rem; font-weight: 600; }

.workroom {
  display: grid;
  grid-template-columns: minmax(0, 1fr) minmax(0, 1fr);
  align-items: start;
  gap: 1.5rem 3rem;

  @media (width < 56rem) { grid-template-columns: minmax(0, 1fr); }
}

.panel { container-type: inline-size; display: grid; grid-template-columns: minmax(0, 1fr); gap: 1.1rem; }
.panel > header { display: flex; align-items: center; justify-content: space-between; gap: 1rem; }
.panel > header button { flex: none; }
.page :is(h1, h2, h3, p) { margin: 0; }

@media screen and (width >= 56rem) {
  .for-pattern { grid-template-columns: minmax(0, 48rem) minmax(19rem, 25rem); justify-content: center; }
  .for-pattern .panel { position: sticky; top: 1rem; }
}

/* On its side, a page is too short for a long fabric with its notes, or a tall plan with its title. */
@page { size: portrait; margin: 12mm; }

@media print {
  :root { color-scheme: light; }
  .masthead, .stage, .panel, .shelf, .toasts, .floating-panel { display: none !important; }

  /* If anything stuck out past the paper, the browser would shrink the plan to fit it in. */
  .workroom { display: block; padding-inline: 3mm; overflow-x: clip; }
}
