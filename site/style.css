@import "stet/look";

@palette { color: #27548a; gray: warm }

:root {
  --font-heading: "Iowan Old Style", "Palatino Linotype", Palatino, Georgia, serif;
  --desk: light-dark(#f3efe6, #161513);
  --paper: light-dark(#fffdf8, #211f1c);
  --grid: light-dark(#ddd6c6, #3d3a34);
  --ink: light-dark(#262d3d, #e4e2dc);
  --blue: light-dark(#2470b8, #5ba4ea);
  --red: light-dark(#cf4436, #f0705f);
  --gold: light-dark(#dfa012, #f3cb55);
  --lit: light-dark(#e4dfd2, #3f3c36);
  --flaw: light-dark(#a626a4, #e888e6);
}

html, body { background: var(--desk) }
h2 { font-family: var(--font-heading) }

.blue { --strand: var(--blue) }
.red { --strand: var(--red) }
.gold { --strand: var(--gold) }
