@import "stet/look";

@palette { color: #4f2fa7; gray: warm }

/* The page is a risograph print: blue, pink and yellow inks on cream, and what they make together. */
:root {
  color-scheme: light;
  --paper: #fbf4e4;
  --blue: #4f93f0;
  --pink: #ff52b1;
  --yellow: #ffe14d;
  --purple: #4f2fa7;
  --orange: #ff9440;
  --gold: #f5bd1f;
  --brown: #855a00;
  --deep-blue: #2456b3;
  --deep-pink: #b8116c;
  --ink: #221a52;
  --pencil: #55505e;
  --radius: 6px;
  --font-heading: "Iowan Old Style", "Palatino Linotype", Georgia, "DejaVu Serif", serif;
}

body { background: var(--ink); color: var(--ink); }

/* A face and a pair of hands are drawn by different files. */
.judge, .admiral { --skin: #ffd3bd; }
.undertaker { --skin: #eee9ea; }
.headmistress, .dentist { --skin: #ffe2c6; }
.bishop, .librarian { --skin: #c68a62; }
.auditor { --skin: #e8b585; }

/* Each screen has a picture on the left, and the notebook on the right. */
.spread { display: grid; grid-template-columns: minmax(0, 1fr) 24rem; gap: 1.75rem; align-items: start; }

.notebook { background: var(--paper); color: var(--ink); border-radius: 3px 10px 10px 3px; border-left: 7px solid var(--blue); box-shadow: 5px 5px 0 var(--pink); }
.entries { margin: 0; padding: 0; list-style: none; }

@media (max-width: 960px) {
  .spread { grid-template-columns: minmax(0, 1fr); gap: 1.25rem; }
}

@media (prefers-reduced-motion: reduce) {
  *, *::before, *::after { animation: none !important; transition: none !important; }
}
