aside:focus-visible { outline: none; }

/* The stamp comes down from three times its size, which mustn't widen the page. */
.confession { position: relative; display: flex; gap: 1.5rem; align-items: center; padding: 0.6rem 0.75rem 0.4rem 1.4rem; font-size: 0.92rem; overflow-x: clip; }
.pupil { flex: none; width: 4.6rem; }
.stamp { position: absolute; top: 0.2rem; right: 0.5rem; padding: 0 0.4em; border: 3px solid; border-radius: 4px; background: var(--paper); color: var(--deep-pink); letter-spacing: 0.12em; text-transform: uppercase; rotate: 7deg; animation: slam 0.3s ease-in; }
.earned { top: 0.3rem; left: 0.3rem; font-size: 1.9rem; }
.knock { flex-basis: 100%; margin: 0; font-size: 0.82rem; font-style: italic; }
.instruction { margin: 0.3rem 0.75rem; font-size: 0.8rem; font-style: italic; color: var(--pencil); }

li { margin: 0; border-top: 1px solid #c7d8f0; }
.line { display: flex; gap: 0.6rem; align-items: center; width: 100%; padding: 0.35rem 0.75rem; border-radius: 0; font-size: 0.82rem; line-height: 1.3; text-align: left; cursor: pointer; }
.line[aria-pressed="false"]:hover { background: #ffe14d50; }
.faces { --portrait: 2.3rem; display: flex; flex: 0 0 3.3rem; flex-wrap: wrap; justify-content: center; }
.crowd { --portrait: 1.6rem; }
.crowd:has(> :global(:nth-child(5))) { --portrait: 1.1rem; }

@keyframes slam { from { scale: 3; opacity: 0; } }
