.bolts { columns: 8rem 3; column-gap: 1.5rem; margin: 0; padding: 0; list-style: none; }

/* Columns that run past the foot of a page are printed over what follows, but rows break cleanly. */
@media print {
  .bolts { display: grid; grid-template-columns: repeat(3, minmax(0, 1fr)); align-items: start; }
}

li { margin: 0; padding-bottom: 1rem; break-inside: avoid; }
li p { display: flex; align-items: baseline; justify-content: space-between; gap: 0.5rem; overflow-wrap: anywhere; }
b { flex: none; font-size: 1.2em; }

svg { display: block; width: 100%; max-height: 180mm; margin-top: 0.25rem; overflow: visible; }
text { fill: var(--pattern-ink); font-weight: 700; text-anchor: middle; dominant-baseline: central; }

.spare { fill: #f5f3f0; stroke: #c9c2ba; stroke-width: 2; }
.cut-edge { stroke: var(--cut-edge); stroke-width: 1.2; }
.seam { fill: none; stroke: var(--pattern-ink); stroke-width: 2.4; }
