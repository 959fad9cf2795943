@import "stet/look";

@palette { color: #e9b949; gray: warm }

/* The office is lit by lamps, so the page is dark whatever the device prefers. */
:root {
  color-scheme: dark;
  --font-heading: "Iowan Old Style", "Palatino Linotype", Palatino, Georgia, serif;
  --radius: 8px;

  --background: #0d1d1b;
  --foreground: #f4ead2;
  --card: #152a27;
  --popover: #152a27;
  --muted: #1d3733;
  --accent: #25443f;
  --muted-foreground: #b0c2b8;
  --border: #2f4c46;
  --primary: #e9b949;
  --primary-foreground: #251a10;

  --wall: #173430;
  --brass: #e9b949;
  --paper: #f8efd9;
  --ink: #251a10;
  --wax: #c0392f;
}

.clerk-you { --clerk: var(--brass); }
.clerk-pip { --clerk: #f58f78; }
.clerk-mabel { --clerk: #c7a4f0; }
.clerk-wren { --clerk: #7fd6a4; }
.clerk-otto { --clerk: #7fbdf0; }

.wall {
  border: 1px solid #7a6530;
  border-radius: 14px;
  background:
    radial-gradient(#ffffff0d 1px, transparent 1.5px) 0 0 / 20px 20px,
    radial-gradient(ellipse at 50% 55%, #20463f, var(--wall) 60%, #112623);
  box-shadow: inset 0 0 0 4px #0d1d1b, inset 0 0 0 5px #7a653088;
}
