.dusk { fill: #12141f; opacity: 0.72; }
.bar { stroke-width: 10; stroke-linecap: round; }
.wire { stroke: #a86f3c; }
.current { stroke: #fff2c4; stroke-linecap: round; stroke-dasharray: 0 26; }

/* The squares' sides are drawn next, and have to be read against the wires. */
.wiring + :global(.sides) :global(text) { fill: #fff2c4; stroke: #1b1a22; stroke-width: 0.45em; }

@media (prefers-reduced-motion: no-preference) {
  .wiring { animation: reveal 0.5s; }
  .current { animation: flow 0.7s linear infinite; }
}

@keyframes reveal { from { opacity: 0; } }
@keyframes flow { to { stroke-dashoffset: -26; } }

.junctions { margin: 0; padding: 0; list-style: none; }

li {
  display: flex;
  align-items: center;
  gap: 0.9rem;
  margin: 0;
  padding: 0.55rem 0;
  border-bottom: 1px solid var(--border);
}

.balance { flex: 1; font-family: var(--font-heading); font-size: 1.2rem; }
