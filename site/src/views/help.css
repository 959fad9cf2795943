.help { width: min(640px, 100vw - 16px); max-width: none; }
h2 { outline: none; font-size: 25px; }
h3, .primary { margin: 16px 0 0; }
p { margin: 4px 0 0; color: var(--foreground); }
.kinds { display: grid; grid-template-columns: repeat(auto-fit, minmax(150px, 1fr)); gap: 6px; margin: 10px 0 0; padding: 0; }
.kinds li { display: flex; align-items: center; gap: 6px; margin: 0; font-size: 14px; }
