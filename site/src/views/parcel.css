.tokens { display: inline-flex; flex-wrap: wrap; gap: 3px; vertical-align: middle; }

.token {
  display: inline-grid;
  flex: none;
  place-items: center;
  width: 22px;
  height: 22px;
  border-radius: 5px;
  background: var(--kind);
  color: white;
}

.token :global(svg) { width: 15px; height: 15px; }
