figure { margin: 1rem 0 0; break-inside: avoid; }
figcaption { margin: 0; color: var(--muted-foreground); }
svg { display: block; flex: none; overflow: visible; }

.seam { stroke: var(--pattern-ink); stroke-width: 2.2; }
.cut-edge { fill: none; stroke: var(--cut-edge); stroke-width: 0.7; }

.label {
  fill: var(--pattern-ink);
  stroke: #fffc;
  stroke-width: 3;
  stroke-linejoin: round;
  paint-order: stroke;
  text-anchor: middle;
  dominant-baseline: central;
}

.scale-plan { text-align: center; }

.scale-plan svg {
  height: auto;
  margin: 0 auto 0.75rem;

  @media screen { width: 100%; }
}

.corner { display: flex; align-items: center; gap: 1.25rem; }
.corner .seam { stroke-width: 0.5; }
.corner .cut-edge { stroke-width: 0.2; }
