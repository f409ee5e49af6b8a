@import "stet/look";

@palette { color: #4f2fa7; gray: warm }

/* The page is a risograph print: blue, pink and yellow inks on cream, and what they make together. */
:root {
  color-scheme: light;
  --paper: #fbf4e4;
  --blue: #4f93f0;
  --pink: #ff52b1;
  --yellow: #ffe14d;
  --purple: #4f2fa7;
  --orange: #ff9440;
  --gold: #f5bd1f;
  --brown: #855a00;
  --deep-blue: #2456b3;
  --deep-pink: #b8116c;
  --ink: #221a52;
  --pencil: #55505e;
  --radius: 6px;
  --font-heading: "Iowan Old Style", "Palatino Linotype", Georgia, "DejaVu Serif", serif;
}

body { background: var(--ink); color: var(--ink); }
h1, h2 { font-family: var(--font-heading); }

button:where(:not(.link, .plain, .tile)) { border: 2px solid var(--ink); background: var(--paper); color: var(--ink); font-weight: 600; box-shadow: none; }
button:where(:not(.link, .plain, .tile):enabled:hover) { background: #fff; }
button[aria-pressed="true"], [role="tab"][aria-selected="true"] { background: var(--yellow); }
button.primary { background: var(--pink); font-weight: 700; }
button.primary:enabled:hover { background: #ff7cc5; }

dialog { border: 2px solid var(--ink); background: var(--paper); color: var(--ink); box-shadow: 7px 7px 0 var(--pink); }
dialog::backdrop { background: #140e38b0; }
dialog h2 { font-size: 1.35rem; font-style: italic; font-weight: 700; }

/* A toast keeps off the notebook, and the page can be scrolled clear of it. */
.toasts { --toasts-inset: auto auto 0.5rem 1rem; width: min(40rem, 100vw - 2rem); max-width: none; }
.toast { border: 2px solid var(--ink); background: var(--yellow); color: var(--ink); box-shadow: 4px 4px 0 var(--pink); }
.house:has(.toast) main { padding-bottom: 6rem; }

[role="tablist"] { flex: none; gap: 0.3rem; margin: 0; border: 0; box-shadow: none; overflow: visible; }
[role="tab"] { flex: 1 0 auto; padding: 0.5rem 1rem; border-radius: 2rem; }
[role="tabpanel"] { margin: 0; padding: 0; }
.at-night { --ring: var(--pink); }

/* A face and a pair of hands are drawn by different files. */
.judge, .admiral { --skin: #ffd3bd; }
.undertaker { --skin: #eee9ea; }
.headmistress, .dentist { --skin: #ffe2c6; }
.bishop, .librarian { --skin: #c68a62; }
.auditor { --skin: #e8b585; }

/* Each screen has a picture on the left, and the notebook on the right. */
.spread { display: grid; grid-template-columns: minmax(0, 1fr) 24rem; gap: 1.75rem; align-items: start; }

.stage { display: grid; grid-template-columns: minmax(0, 1fr); gap: 0.6rem; }
.controls { display: flex; flex-wrap: wrap; gap: 0.45rem; align-items: center; }
.caption { flex: 1 1 18rem; min-height: 2.7em; margin: 0 0 0 0.3rem; align-content: center; font-size: 0.93rem; line-height: 1.35; }

/* A sheet holds a drawing, and the buttons that lie over it. Its shadows are the cornice. */
.sheet {
  --cornice: 12px;
  position: relative;
  margin: var(--cornice) calc(var(--cornice) + 4px) calc(var(--cornice) + 4px) var(--cornice);
  background: #e6dcc8;
  box-shadow: 0 0 0 2px var(--deep-blue), 0 0 0 calc(var(--cornice) * 0.6) var(--paper), 0 0 0 calc(var(--cornice) * 0.75) var(--blue),
    0 0 0 var(--cornice) var(--paper), 4px 4px 0 var(--cornice) var(--pink);
  user-select: none;
}
.sheet > svg { display: block; width: 100%; isolation: isolate; }

.speech { position: relative; flex: 1; margin: 0; padding: 0.6em 0.9em; border: 2px solid var(--ink); border-radius: 14px; background: #fffdf6; color: var(--ink); }
.speech::before { content: ""; position: absolute; top: 1.3em; left: -8px; width: 13px; height: 13px; border: solid var(--ink); border-width: 0 0 2px 2px; background: inherit; rotate: 45deg; }
.speech p { margin: 0; font: italic 1em / 1.3 var(--font-heading); }
.speech cite { font: 700 0.7em var(--font-sans); letter-spacing: 0.12em; text-transform: uppercase; color: var(--deep-pink); }

.notebook { background: var(--paper); color: var(--ink); border-radius: 3px 10px 10px 3px; border-left: 7px solid var(--blue); box-shadow: 5px 5px 0 var(--pink); }
.notebook > header, .notebook > footer { display: flex; flex-wrap: wrap; gap: 0.4rem 0.6rem; align-items: center; justify-content: space-between; padding: 0.6rem 0.75rem; }
.notebook > header h2 { margin: 0; font-size: 1.1rem; font-style: italic; font-weight: 700; }
.notebook > header p { margin: 0; font-size: 0.85rem; color: var(--pencil); }
.notebook > footer { border-top: 1px solid #c7d8f0; }
.notebook > footer button { flex: 1; padding-block: 0.25rem; white-space: normal; }
.entries { margin: 0; padding: 0; list-style: none; }

@media (max-width: 960px) {
  .spread { grid-template-columns: minmax(0, 1fr); gap: 1.25rem; }
}

@media (max-width: 600px) {
  .sheet { --cornice: 5px; }
}

@media (prefers-reduced-motion: reduce) {
  *, *::before, *::after { animation: none !important; transition: none !important; }
}
