.sizes {
  display: grid;
  grid-template-columns: repeat(4, auto);
  align-items: end;
  gap: 0.75rem;

  @container (width < 34rem) { grid-template-columns: 1fr 1fr; }
}

.exact { padding-block: 0.4rem; }
.starts-row { grid-column: 1; }
select { width: 100%; min-width: 0; }
