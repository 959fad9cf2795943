/* It's low enough to fit between the parcels and the tubes, and a press goes straight through it. */
div :global(.notice) {
  min-width: var(--anchor-width);
  padding: 2px 0;
  border: 1px solid var(--brass);
  border-radius: 7px;
  background: var(--brass);
  color: var(--ink);
  font: 600 14px/20px var(--font-sans);
  text-align: center;
  pointer-events: none;
}
