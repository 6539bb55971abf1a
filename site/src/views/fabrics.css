.stash {
  display: grid;
  grid-template-columns: clamp(3rem, 16%, 6rem) minmax(0, 1fr) auto auto;
  align-items: center;
  gap: 0.7rem;
}

.stash input:not([type="color"]) { width: 100%; min-width: 0; }

.brush { position: relative; display: block; padding: 0; border-radius: 4px; }
.brush[aria-pressed="true"] { box-shadow: 0 0 0 2px var(--wall), 0 0 0 4px var(--foreground); }
.sample { display: block; width: 100%; height: 2.9rem; }

.picked {
  position: absolute;
  top: 50%;
  left: 50%;
  display: flex;
  padding: 0.35rem;
  border-radius: 50%;
  background: var(--card);
  translate: -50% -50%;
}

.target { fill: transparent; cursor: pointer; }
.target:hover { fill: #ffffff2e; }

.squares { display: flex; flex-wrap: wrap; gap: 0.4rem; }

.squares button {
  min-width: 2.75rem;
  height: 2.75rem;
  padding: 0 0.3rem;
  border-radius: 4px;
  box-shadow: inset 0 0 0 1px #8886;
  font-weight: 700;
}

.collections { display: grid; grid-template-columns: repeat(4, minmax(0, 1fr)); gap: 0.6rem; }
.collections button { flex-direction: column; height: auto; padding: 0.5rem; background: var(--card); }
.collections button[aria-pressed="true"] { box-shadow: inset 0 0 0 2px var(--foreground); }
.bundle { display: flex; width: 100%; height: 2rem; overflow: hidden; border-radius: 3px; }
.bundle span { flex: 1; }
