.steps { columns: 14rem 2; column-gap: 2.5rem; margin: 0; padding-left: 1.75rem; list-style: decimal; }
li { margin: 0; padding: 0.15rem 0; break-inside: avoid; }
.partial { font-weight: 700; }
