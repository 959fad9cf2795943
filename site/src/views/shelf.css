header { display: flex; align-items: baseline; justify-content: space-between; }
.total { color: var(--brass); font: 700 21px var(--font-heading); }
ul { display: grid; gap: 7px; margin: 10px 0; padding: 0; list-style: none; }
li { display: grid; grid-template-columns: 22px 54px minmax(0, 1fr) 30px 24px; align-items: center; gap: 6px; margin: 0; }
p { margin: 0; font-size: 13px; line-height: 1.35; }
.name { font-size: 14px; white-space: nowrap; }
.name::first-letter { text-transform: uppercase; }

.slots { display: grid; grid-template-columns: repeat(10, minmax(0, 1fr)); gap: 3px; }

.slot {
  border-radius: 4px;
  background: var(--background);
  color: #86a096;
  font-size: 13px;
  line-height: 27px;
  text-align: center;
  transition: background 0.5s, color 0.5s;
}

.slot.filled { background: var(--kind); box-shadow: inset 0 -3px #0003; color: white; font-weight: 700; }
.stray .slot.filled { opacity: 0.6; text-decoration: line-through; }
.points { font: 700 17px var(--font-heading); text-align: right; }
.stray .points { color: #ff9c8f; }

.seal { justify-self: center; }
.seal-won { outline: 2px solid var(--brass); font-size: 12px; font-weight: 700; }
.seal-gone { background: none; box-shadow: none; color: #86a096; font-size: 11px; }

@media (max-height: 770px) {
  ul { gap: 3px; margin-block: 4px; }
  .slot { line-height: 24px; }
}
