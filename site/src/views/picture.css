.picture { display: block; width: 100%; overflow: visible; }

.binding, .part, .cloth, .puff, .stitches {
  transition: 0.55s cubic-bezier(0.4, 0, 0.2, 1);
  transition-property: x, y, width, height;

  @media (prefers-reduced-motion: reduce) { transition: none; }
}

.binding { fill: light-dark(#3a2c28, #6b574d); filter: drop-shadow(0 8px 12px #2a140055); }
.part, .puff { stroke: #1e120c66; stroke-width: 1.5; }
.stitches { fill: none; stroke: #fffaf0b0; stroke-width: 1.8; stroke-dasharray: 8 6; }

.sides {
  font-family: var(--font-heading);
  font-weight: 700;
  text-anchor: middle;
  dominant-baseline: central;
  stroke-linejoin: round;
  paint-order: stroke;
}

.sides text { stroke-width: 0.16em; }

.caption { display: flex; flex-wrap: wrap; justify-content: center; align-items: baseline; gap: 0.1em 0.6em; }
.count { font-weight: 600; }
.size:not(.danger) { color: var(--muted-foreground); }

.all-different {
  padding: 0.15em 0.7em;
  border-radius: 3px;
  outline: 1px dashed #6b4a0c;
  outline-offset: -3px;
  background: #f3cf7a;
  color: #4a3206;
  font-size: 0.85em;
  font-weight: 700;
  white-space: nowrap;
}
