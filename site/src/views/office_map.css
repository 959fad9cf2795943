.office-map { display: block; width: 100%; font-family: var(--font-heading); user-select: none; }

.pipe { --metal: color-mix(in oklab, var(--clerk) 58%, var(--wall)); }
.pipe.clerk-you { --metal: var(--clerk); }
.pipe path { fill: none; transition: stroke 0.2s; }
.pipe .shadow { stroke: #081614; stroke-width: 19; }
.pipe .wall { stroke: var(--metal); stroke-width: 14; }
.pipe .bore { stroke: color-mix(in oklab, var(--metal) 28%, #081614); stroke-width: 9; }
.pipe .arrow { stroke: var(--clerk); stroke-width: 2; stroke-linecap: round; stroke-linejoin: round; }
.pipe circle { fill: var(--clerk); stroke: #081614; stroke-width: 2; }

.pipe text, .capsule text {
  fill: var(--ink);
  font: 700 16px var(--font-sans);
  text-anchor: middle;
  dominant-baseline: central;
}

.desk .top { fill: #3d2a1e; stroke: var(--clerk); stroke-width: 3; transition: fill 0.2s; }
.desk.busy .top { fill: #5e402a; filter: drop-shadow(0 0 12px var(--clerk)); }
.desk .ledge { fill: #21160f; }
.desk .name { fill: var(--paper); font-size: 21px; font-weight: 700; }
.desk .held { fill: #dcc8a6; font: 14px var(--font-sans); }

.capsule { pointer-events: none; filter: drop-shadow(0 0 6px #fff3c9aa); }
.capsule rect { stroke: var(--ink); stroke-width: 2; }
.capsule .ends { fill: var(--wax); }
.capsule .body { fill: var(--paper); }
