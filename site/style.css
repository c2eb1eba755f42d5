@import "stet/look";

@palette { color: #27548a; gray: warm }

:root {
  --font-heading: "Iowan Old Style", "Palatino Linotype", Palatino, Georgia, serif;
  --desk: light-dark(#f3efe6, #161513);
  --grid: light-dark(#ddd6c6, #3d3a34);
  --ink: light-dark(#262d3d, #e4e2dc);
  --lit: light-dark(#e4dfd2, #3f3c36);
  --flaw: light-dark(#a626a4, #e888e6);
}

html, body { background: var(--desk) }
h2 { font-family: var(--font-heading) }

/* The values come from the scheme, in app.stet. */
.app {
  --paper: light-dark(var(--paper-light), var(--paper-dark));
  --blue: light-dark(var(--blue-light), var(--blue-dark));
  --red: light-dark(var(--red-light), var(--red-dark));
  --gold: light-dark(var(--gold-light), var(--gold-dark));
}

.blue { --strand: var(--blue) }
.red { --strand: var(--red) }
.gold { --strand: var(--gold) }
.outlined { box-shadow: inset 0 0 0 1px var(--ink) }
