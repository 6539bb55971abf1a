.litter {
  display: grid;
  grid-template-columns: repeat(3, minmax(0, 1fr));
  gap: 0.5rem 1.25rem;
  margin: 0;
  padding: 0;
  list-style: none;

  @media (width < 30rem) { column-gap: 0.6rem; font-size: 0.8rem; }
}

li { position: relative; margin: 0; }
li p { min-height: 2.6rem; padding-top: 0.3rem; }

.choose { display: block; width: 100%; padding: 0; background: none; transition: scale 0.15s; }
.choose:hover { scale: 1.04; }

@media (prefers-reduced-motion: no-preference) {
  .newborn { animation: arrive 0.35s ease-out backwards; }
}

@keyframes arrive { from { opacity: 0; scale: 0.85; } }

.wishes { display: flex; flex-wrap: wrap; align-items: center; justify-content: space-between; gap: 0.75rem; }
.discarded { display: flex; align-items: center; gap: 0.5rem; }
