.finishing { display: grid; grid-template-columns: auto 1fr; align-items: baseline; gap: 0.25rem 1.5rem; margin: 0; }
dt, dd { margin: 0; }
b { font-size: 1.2em; }
