.house {
  position: relative;
  min-height: 100dvh;
  padding: 0.7rem clamp(0.6rem, 2.5vw, 2rem) 2rem;
  background: var(--wall) repeating-linear-gradient(90deg, var(--stripe) 0 26px, transparent 26px 52px);
  color: var(--writing);
  transition: background-color 0.5s;
}

/* This is the grain of the print, which lies over everything. */
.house::after { content: ""; position: absolute; inset: 0; z-index: 2; background: url(../grain.svg); opacity: 0.45; pointer-events: none; }

.at-night { --wall: var(--ink); --stripe: #4f93f00d; --writing: var(--paper); --accent-writing: var(--yellow); }
.at-day { --wall: #ffe98a; --stripe: #fbf4e455; --writing: var(--ink); --accent-writing: var(--deep-pink); }

/* The page narrows in a short window, so that the picture and its controls fit together. */
.masthead, main { max-width: clamp(64rem, 150dvh - 2.75rem, 92rem); margin-inline: auto; }

.masthead { display: flex; flex-wrap: wrap; gap: 0.5rem 1rem; align-items: center; }
h1 { flex: 1; margin: 0; font-size: clamp(1.25rem, 2.9vw, 2.3rem); font-style: italic; font-weight: 800; letter-spacing: -0.03em; text-shadow: 2px 2px 0 var(--pink), -2px -1px 0 var(--blue); }
.at-day h1 { text-shadow: 2px 2px 0 #ff8ccb; }

.chapter { display: flex; gap: 0.5rem 1.5rem; align-items: center; min-height: 3.9rem; margin: 0.3rem 0 0.6rem; }
h2 { flex: none; margin: 0; font-size: 1.2rem; font-weight: 700; line-height: 1.2; }
h2 small { display: block; font: 700 0.72rem var(--font-sans); letter-spacing: 0.16em; text-transform: uppercase; color: var(--accent-writing); }
.chapter p { flex: 1; margin: 0; font-size: 0.93rem; line-height: 1.35; }

@media (max-width: 960px) {
  .chapter { flex-direction: column; align-items: stretch; margin-block: 0.9rem; }
}
