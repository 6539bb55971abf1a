line { stroke: var(--pattern-ink); }
