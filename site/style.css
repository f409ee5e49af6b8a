@import "stet/look";

@palette { color: #4f2fa7; gray: warm }

/* The page is a risograph print: blue, pink and yellow inks on cream, and what they make together. */
:root {
  color-scheme: light;
  --paper: #fbf4e4;
  --blue: #4f93f0;
  --pink: #ff52b1;
  --yellow: #ffe14d;
  --purple: #4f2fa7;
  --orange: #ff9440;
  --gold: #f5bd1f;
  --brown: #855a00;
  --deep-blue: #2456b3;
  --deep-pink: #b8116c;
  --ink: #221a52;
  --pencil: #55505e;
  --radius: 6px;
  --font-heading: "Iowan Old Style", "Palatino Linotype", Georgia, "DejaVu Serif", serif;
}

body { background: var(--ink); color: var(--ink); }

@media (prefers-reduced-motion: reduce) {
  *, *::before, *::after { animation: none !important; transition: none !important; }
}
