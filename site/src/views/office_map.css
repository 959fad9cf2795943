.office-map {
  grid-area: map;
  width: 100%;
  /* This leaves room in the window for the notebook's Rivals page. */
  max-height: max(100dvh - 284px, 440px);
  font-family: var(--font-heading);
  user-select: none;
  border: 1px solid #7a6530;
  border-radius: 14px;
  background:
    radial-gradient(#ffffff0d 1px, transparent 1.5px) 0 0 / 20px 20px,
    radial-gradient(ellipse at 50% 55%, #20463f, var(--wall) 60%, #112623);
  box-shadow: inset 0 0 0 4px #0d1d1b, inset 0 0 0 5px #7a653088;
}

.pipe { --metal: color-mix(in oklab, var(--clerk) 58%, var(--wall)); transition: opacity 0.2s; }
.pipe.clerk-you { --metal: var(--clerk); cursor: pointer; }
.pipe.lit { --metal: var(--clerk); filter: drop-shadow(0 0 5px var(--clerk)); }
.aiming .pipe:not(.lit) { opacity: 0.3; }
.pipe path { fill: none; transition: stroke 0.2s; }
.pipe .shadow { stroke: #081614; stroke-width: 19; }
.pipe .wall { stroke: var(--metal); stroke-width: 14; }
.pipe .bore { stroke: color-mix(in oklab, var(--metal) 28%, #081614); stroke-width: 9; }
.pipe .arrow { stroke: var(--clerk); stroke-width: 2; stroke-linecap: round; stroke-linejoin: round; }
.pipe circle { fill: var(--clerk); stroke: #081614; stroke-width: 2; }

.pipe text, .capsule text {
  fill: var(--ink);
  font: 700 16px var(--font-sans);
  text-anchor: middle;
  dominant-baseline: central;
}

.desk .top { fill: #3d2a1e; stroke: var(--clerk); stroke-width: 3; transition: fill 0.2s; }
.desk.busy .top { fill: #5e402a; filter: drop-shadow(0 0 12px var(--clerk)); }
.desk .ledge { fill: #21160f; }
.desk .name { fill: var(--paper); font-size: 21px; font-weight: 700; }
.desk .held { fill: #dcc8a6; font: 14px var(--font-sans); }

.capsule { pointer-events: none; filter: drop-shadow(0 0 6px #fff3c9aa); }
.capsule rect { stroke: var(--ink); stroke-width: 2; }
.capsule .ends { fill: var(--wax); }
.capsule .body { fill: var(--paper); }

.wall-clock rect { fill: #081614; stroke: #7a6530; stroke-width: 2; }
.wall-clock circle { fill: var(--paper); stroke: var(--brass); stroke-width: 3; }
.wall-clock path { stroke: var(--wax); stroke-width: 3; stroke-linecap: round; }
.wall-clock text { fill: var(--paper); font-size: 23px; font-weight: 700; }

/* The map shrinks on a phone, so its figures take all the room that they can. */
@media (max-width: 600px) {
  .pipe circle { r: 14px; }
  .pipe text, .capsule text { font-size: 22px; }
  .desk .name { font-size: 24px; }
  .desk .held { font-size: 17px; }
}
