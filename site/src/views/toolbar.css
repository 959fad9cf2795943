.toolbar { display: flex; flex-wrap: wrap; align-items: center; gap: 4px; }
.starters { display: flex; gap: 4px; }
[aria-pressed="true"] { background: var(--accent); color: var(--brass); }

@media (max-width: 860px) {
  .ghost:not(.icon) { padding-inline: 6px; }
}
