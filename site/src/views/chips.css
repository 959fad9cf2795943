.chip-on-desk { color: white; }
rect { fill: var(--kind); }
.guess rect { fill-opacity: 0.35; stroke: var(--kind); stroke-width: 1.5; stroke-dasharray: 3 2; }
circle { fill: var(--paper); }
text { fill: var(--ink); font: 700 12px var(--font-sans); text-anchor: middle; dominant-baseline: central; }
