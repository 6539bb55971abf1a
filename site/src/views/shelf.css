.heart { border-radius: 50%; background: var(--card); color: var(--primary-text); }
.on-corner { position: absolute; top: -0.4rem; right: -0.4rem; box-shadow: 0 1px 4px #0004; scale: 0.88; }

.shelf {
  display: grid;
  gap: 0.75rem;
  margin-top: 1.5rem;
  padding-top: 1rem;
  border-top: var(--running-stitch);
  outline: none;
}

ul {
  display: grid;
  grid-template-columns: repeat(auto-fill, minmax(9rem, 1fr));
  gap: 1.25rem;
  margin: 0;
  padding: 0;
  list-style: none;
}

li { position: relative; margin: 0; }
.open { display: block; width: 100%; margin-bottom: 0.3rem; padding: 0; background: none; }
