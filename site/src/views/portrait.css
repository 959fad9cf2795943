.backdrop { fill: var(--clerk); }
.eyes, .lines { fill: none; stroke: #33211a; stroke-linecap: round; }
.eyes { stroke-width: 2.6; }
.lines { stroke-width: 1.1; }
