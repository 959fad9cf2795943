header { display: flex; align-items: baseline; justify-content: space-between; }
.total { color: var(--brass); font: 700 21px var(--font-heading); }
ul { display: grid; gap: 7px; margin: 10px 0; padding: 0; list-style: none; }

li {
  display: grid;
  grid-template: "token name slots seal points" "token more slots seal points" / 22px 78px minmax(0, 1fr) 30px 24px;
  align-items: center;
  gap: 0 6px;
  margin: 0;
}

li > :global(.token) { grid-area: token; }
p { margin: 0; font-size: 13px; line-height: 1.35; }
.name { grid-area: name; font-size: 14px; line-height: 15px; white-space: nowrap; }
.name::first-letter { text-transform: uppercase; }
.more { grid-area: more; color: var(--muted-foreground); font-size: 12px; line-height: 13px; white-space: nowrap; }
.none-left { color: #86a096; font-style: italic; }

.slots { display: grid; grid-area: slots; grid-template-columns: repeat(10, minmax(0, 1fr)); gap: 3px; }

.slot {
  position: relative;
  border-radius: 4px;
  background: var(--background);
  color: #86a096;
  font-size: 13px;
  line-height: 27px;
  text-align: center;
  transition: background 0.5s, color 0.5s;
}

.slot.filled { background: var(--kind); box-shadow: inset 0 -3px #0003; color: white; font-weight: 700; }
.stray .slot.filled { opacity: 0.6; text-decoration: line-through; }
.slot.crossed { background: none; box-shadow: inset 0 0 0 1px var(--border); color: transparent; }

.crossed::before, .crossed::after {
  content: "";
  position: absolute;
  top: calc(50% - 0.5px);
  left: calc(50% - 8px);
  width: 16px;
  border-top: 1px solid #6c877d;
  rotate: 45deg;
}

.crossed::after { rotate: -45deg; }
.points { grid-area: points; font: 700 17px var(--font-heading); text-align: right; }
.stray .points { color: #ff9c8f; }

.seal { grid-area: seal; justify-self: center; }
.seal-won { outline: 2px solid var(--brass); font-size: 12px; font-weight: 700; }
.seal-gone { background: none; box-shadow: none; color: #86a096; font-size: 11px; }

/* A high-contrast theme would drop the backgrounds, so the boxes use its own colors. */
@media (forced-colors: active) {
  .slot { forced-color-adjust: none; background: none; box-shadow: inset 0 0 0 1px CanvasText; color: CanvasText; }
  .slot.filled { background: CanvasText; box-shadow: none; color: Canvas; }
  .slot.crossed { box-shadow: inset 0 0 0 1px GrayText; }
  .crossed::before, .crossed::after { border-color: CanvasText; }
}

@media (max-height: 770px) {
  ul { gap: 3px; margin-block: 4px; }
  .slot { line-height: 24px; }
}

/* A phone has no room for the words beside ten boxes, so they go above them. */
@media (max-width: 430px) {
  ul { gap: 7px; }
  li { grid-template: "token name more seal points" "token slots slots seal points" / 22px auto minmax(0, 1fr) 30px 24px; row-gap: 2px; }
  .more { text-align: right; }
}
