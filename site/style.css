@import "stet/look";

@palette { color: #e9b949; gray: warm }

/* The office is lit by lamps, so the page is dark whatever the device prefers. */
:root {
  color-scheme: dark;
  --font-heading: "Iowan Old Style", "Palatino Linotype", Palatino, Georgia, serif;
  --radius: 8px;
}

:root:has(.dark) {
  --background: #0d1d1b;
  --foreground: #f4ead2;
  --card: #152a27;
  --popover: #152a27;
  --muted: #1d3733;
  --secondary: #25443f;
  --input: #7b9b92;
  --accent: #25443f;
  --muted-foreground: #b0c2b8;
  --border: #2f4c46;
  --primary: #e9b949;
  --primary-foreground: #251a10;

  --wall: #173430;
  --brass: #e9b949;
  --paper: #f8efd9;
  --ink: #251a10;
  --wax: #c0392f;
}

.clerk-you { --clerk: var(--brass); }
.clerk-pip { --clerk: #f58f78; }
.clerk-mabel { --clerk: #c7a4f0; }
.clerk-wren { --clerk: #7fd6a4; }
.clerk-otto { --clerk: #7fbdf0; }

.kind-letter { --kind: #3b6fc4; }
.kind-tea { --kind: #b8641b; }
.kind-book { --kind: #8a4fbf; }
.kind-plant { --kind: #3f8a35; }
.kind-clock { --kind: #14848f; }
.kind-gem { --kind: #cb3670; }

main { max-width: 1560px; margin: 0 auto; padding: 0 16px 16px; }
main > header { display: flex; flex-wrap: wrap; align-items: center; justify-content: space-between; gap: 4px 16px; padding: 10px 0; }
h1, h2 { margin: 0; font-family: var(--font-heading); letter-spacing: 0; }
h1 { color: var(--brass); font-size: 27px; }
h1 em { color: var(--foreground); font-weight: 400; }
h2 { font-size: 21px; }

/* The look tucks a question's detail up into the margin under its title. */
[role="alertdialog"] h2 { margin: revert-layer; }

h3 {
  margin: 0;
  color: var(--brass);
  font: 700 12px var(--font-sans);
  letter-spacing: 0.08em;
  text-transform: uppercase;
}

.office {
  display: grid;
  grid-template: "map beside" auto "under beside" 1fr / minmax(0, 1fr) clamp(400px, 37vw, 520px);
  align-items: start;
  gap: 12px;
}

.beside { display: grid; grid-area: beside; grid-template-columns: minmax(0, 1fr); gap: 12px; }
.under { grid-area: under; }
.panel { padding: 12px 16px; border: 1px solid var(--border); border-radius: 14px; background: var(--card); }

.seal {
  display: inline-grid;
  place-items: center;
  width: 24px;
  height: 24px;
  border-radius: 48% 52% 45% 55%;
  background: var(--wax);
  box-shadow: inset 0 0 0 2px #0003;
  color: white;
  font-size: 13px;
  line-height: 1;
}

@media (max-width: 860px) {
  main { padding-inline: 8px; }
  h1 { font-size: 22px; }
  .office { grid-template: "map" "beside" "under" / minmax(0, 1fr); gap: 8px; }
  .panel { padding-inline: 10px; }
}
