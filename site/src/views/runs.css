.bracket, line { fill: none; stroke: var(--pattern-ink); stroke-width: 3; }
text { fill: var(--pattern-ink); font-weight: 700; dominant-baseline: central; }
