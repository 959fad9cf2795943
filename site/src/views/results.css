.results { display: grid; grid-template-columns: minmax(0, 1fr); gap: 8px; border-color: var(--brass); }
.results :global(:is(td, th)) { height: auto; padding: 4px 8px; }
header { display: flex; flex-wrap: wrap; align-items: center; justify-content: space-between; gap: 4px 8px; }
h2 { outline: none; color: var(--brass); font-size: 25px; }
.who { --portrait: 28px; display: flex; align-items: center; gap: 8px; font-weight: 600; }
.place { color: var(--muted-foreground); }
strong { font: 700 19px var(--font-heading); }
.winning { color: var(--brass); }
