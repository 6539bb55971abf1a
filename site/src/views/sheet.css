.pattern { background: white; color: var(--pattern-ink); }

.pattern > header {
  display: flex;
  flex-wrap: wrap;
  align-items: baseline;
  justify-content: space-between;
  gap: 0.25rem 1rem;
}

section {
  display: grid;
  grid-template-columns: minmax(0, 1fr);
  gap: 0.6rem;
  margin-top: 1.25rem;
  break-inside: avoid;
}

h3 { padding-top: 0.75rem; border-top: var(--running-stitch); }

@media screen {
  .pattern { padding: clamp(0.75rem, 3vw, 2rem); border-radius: 2px; box-shadow: 0 2px 14px #2a140030; }
  .paper-only { display: none; }
}

/* On a phone, the controls come before the long sheet. */
@media screen and (width < 56rem) {
  .pattern { order: 1; }
  .preview { display: none; }
}
