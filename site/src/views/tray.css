/* The tray is as tall when it's empty, so that what's under it stays still. */
.tray {
  display: flex;
  flex-direction: column;
  gap: 8px;
  min-height: 404px;
  outline: none;
  transition: border-color 0.3s, box-shadow 0.3s;
}

.tray.open { border-color: var(--brass); box-shadow: 0 0 24px #e9b94922; }
.news { min-height: 2.7em; margin: 2px 0 0; color: var(--muted-foreground); line-height: 1.35; }

.hand { display: flex; justify-content: center; gap: 10px; padding: 6px 4px 10px 0; }

.parcel {
  --under: 0 0 0 transparent;
  position: relative;
  display: grid;
  flex: 0 1 80px;
  grid-template-columns: minmax(0, 1fr);
  align-content: space-between;
  gap: 0;
  min-width: 0;
  height: 108px;
  padding: 4px 6px 5px;
  border-radius: 7px;
  background: var(--paper);
  box-shadow: var(--under), 0 4px 8px #0007;
  color: var(--ink);
  text-align: center;
  transition: translate 0.15s, opacity 0.15s;
  animation: deal 0.35s backwards;
  animation-delay: calc(sibling-index() * 40ms);
}

.depth-2 { --under: 1px 1px 0 #6b5b3e, 3px 3px 0 #e0d3b2; }
.depth-3 { --under: 1px 1px 0 #6b5b3e, 3px 3px 0 #e0d3b2, 4px 4px 0 #6b5b3e, 6px 6px 0 #cdbf9b; }
.parcel:hover { translate: 0 -3px; }
.parcel[aria-pressed="true"] { translate: 0 -6px; box-shadow: 0 0 0 2px var(--card), 0 0 0 5px var(--brass); }
.hand:has([aria-pressed="true"]) .parcel[aria-pressed="false"] { opacity: 0.7; }

.gain { font: 700 18px/1.2 var(--font-heading); text-align: left; }
.gain.loss { color: var(--wax); }
.seal { position: absolute; top: -6px; right: -6px; }
.count { margin-inline: -6px; font-size: 12px; font-weight: 600; white-space: nowrap; }

/* The dotted border is the color of the card, which makes a stamp's perforations. */
.stamp {
  display: grid;
  place-items: center;
  height: 54px;
  outline: 4px dotted var(--paper);
  outline-offset: -2px;
  background: var(--kind);
  color: white;
}

.stamp :global(svg) { width: min(30px, 70%); height: 30px; stroke-width: 1.7; }

.mouths { display: grid; grid-template-columns: 1fr 1fr; gap: 8px; }

.mouth {
  display: flex;
  align-items: center;
  justify-content: start;
  gap: 8px;
  padding: 6px;
  border: 2px solid var(--border);
  border-radius: 28px 10px 10px 28px;
  background: var(--background);
  line-height: 1.25;
  text-align: left;
  transition: border-color 0.2s, background 0.2s;
}

.mouth small { display: block; color: var(--muted-foreground); }
.mouth:enabled:hover { background: var(--accent); }
.ready .mouth:enabled { border-color: var(--brass); }

.waiting { display: grid; flex: 1; align-content: center; gap: 18px; text-align: center; }
.forecast { font: 19px var(--font-heading); }

/* A length of glass tube, with a canister rushing through it. */
.whoosh {
  position: relative;
  container-type: inline-size;
  height: 48px;
  overflow: hidden;
  border-block: 4px solid #9c7c34;
  background: linear-gradient(#ffffff1f, #0003 45%, #0006);
  mask-image: linear-gradient(90deg, transparent, black 25% 75%, transparent);
}

.whoosh::after {
  content: "";
  position: absolute;
  top: 5px;
  left: calc(50% - 32px);
  width: 64px;
  height: 30px;
  border-radius: 11px;
  background: linear-gradient(90deg, var(--wax) 22%, var(--paper) 0 78%, var(--wax) 0);
  animation: whoosh 1.4s linear infinite;
}

@keyframes whoosh { from { transform: translateX(-75cqw); } to { transform: translateX(75cqw); } }
@keyframes deal { from { opacity: 0; transform: translateX(-30px) rotate(-8deg); } }

@media (max-width: 430px), (860px < width < 1180px) {
  .hand { gap: 7px; }
  .count { font-size: 10px; letter-spacing: -0.02em; }
  .mouth { --portrait: 30px; gap: 6px; padding: 8px 4px; font-size: 13px; }
  .mouth small { font-size: 12px; }
}

@media (prefers-reduced-motion: reduce) {
  .parcel, .whoosh::after { animation: none; }
}
