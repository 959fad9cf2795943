.week-table :global(:is(td, th)) { height: auto; padding: 2px 8px; }
.who { --portrait: 20px; display: flex; align-items: center; gap: 6px; font-weight: 600; }
.place, .daily { color: var(--muted-foreground); }
.daily { display: inline-block; min-width: 20px; }
strong { font-weight: 700; }
.winning { color: var(--brass); }

/* Nine columns have to fit a phone. */
@media (max-width: 600px), (860px < width < 1020px) {
  .week-table :global(:is(td, th)) { padding: 4px 2px; font-size: 13px; }
  .week-table :global(:is(th, th *)) { font-size: 11px; line-height: 1.2; white-space: normal; vertical-align: bottom; }
  .week-table :global(th:last-child) { width: 12%; }
  .who { gap: 3px; }
  .who :global(.portrait) { display: none; }
}
