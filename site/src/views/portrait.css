.backdrop { fill: var(--clerk); }
.eyes, .lines { fill: none; stroke: #33211a; stroke-linecap: round; }
.eyes { stroke-width: 2.6; }
.lines { stroke-width: 1.1; }
.portrait { flex: none; width: var(--portrait, 38px); height: var(--portrait, 38px); }
