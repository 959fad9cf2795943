.replay { display: grid; grid-template-columns: minmax(0, 1fr); align-content: start; gap: 8px; }
.controls { display: flex; align-items: center; gap: 6px; }
.controls input { flex: 1; min-width: 0; }
.play { min-width: 96px; }

/* It has room for the wordiest turn, so that the chart under it stays still. */
.caption { display: grid; align-content: start; gap: 3px; min-height: calc(44px + 2lh); }
.caption p { margin: 0; }

@media (max-width: 370px) {
  .caption { min-height: calc(44px + 3lh); }
}

@media (min-width: 861px) {
  .office.ended { grid-template-areas: "map beside" "under under"; }
  .beside { align-self: stretch; grid-template-rows: auto 1fr; }
}
