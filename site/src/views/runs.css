.bracket, line { fill: none; stroke: #221a17; stroke-width: 3; }
text { fill: #221a17; font-weight: 700; dominant-baseline: central; }
