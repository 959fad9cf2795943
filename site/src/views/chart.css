header { display: flex; flex-wrap: wrap; align-items: baseline; justify-content: space-between; gap: 0 16px; }
.scroller { overflow-x: auto; }

/* With the page's margins, this has to fit `roomy_window`. */
.sheet { display: flex; min-width: 980px; }

/* These two share the width as their drawings do, which keeps the names level with their rows. */
.names, .plot { width: 0; }
.names { position: sticky; left: 0; background: var(--card); }
.names svg { display: block; width: 100%; overflow: visible; }

.lane text { fill: var(--clerk); font: 700 16px var(--font-heading); }
path.lane { stroke: var(--clerk); stroke-width: 24; opacity: 0.07; }
.axis { fill: var(--muted-foreground); font-size: 12px; }
.tick { text-anchor: middle; }

.thread { fill: none; stroke: var(--paper); stroke-linejoin: round; opacity: 0.13; }
.thread.followed { stroke: var(--brass); stroke-width: 3; opacity: 1; }

.pick { color: white; cursor: pointer; transition: opacity 0.2s; }
.pick rect { fill: var(--kind); }
.pick.ahead { opacity: 0.35; }
.pick.on-thread rect { stroke: var(--brass); stroke-width: 2; }
.pick:hover rect, .pick.current rect { stroke: var(--paper); stroke-width: 2.5; }
.star { fill: #ffd866; stroke: var(--ink); stroke-width: 2; paint-order: stroke; font-size: 16px; }

/* Like the map, the chart keeps its colors in a high-contrast theme, so it needs its own backdrop. */
@media (forced-colors: active) {
  .scroller { forced-color-adjust: none; background: var(--card); }
}
