.week {
  display: grid;
  grid-template-columns: minmax(0, 1fr) clamp(488px, 52vw, 760px);
  align-items: center;
  gap: 12px 24px;
  border-color: var(--brass);
}

.outlook { display: grid; justify-items: start; gap: 8px; }
h2 { outline: none; color: var(--brass); font-size: 30px; line-height: 1.15; }
p { margin: 0 0 4px; font-size: 16px; }

.days { margin: 4px 0 0; }
.day { margin: 0; padding: 10px 0 0; }

@media (max-width: 860px) {
  .week { grid-template-columns: minmax(0, 1fr); }
  h2 { font-size: 25px; }
  p { font-size: inherit; }
}

@media (max-width: 430px) {
  .days { gap: 0 10px; }
  .days :global([role="tab"]) { font-size: 13px; }
}
