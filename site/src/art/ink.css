.patterns { position: absolute; width: 0; height: 0; }
.ground { fill: var(--blue); }
.specks { stroke: var(--paper); stroke-width: 1.5; stroke-linecap: round; opacity: 0.75; }

/* On the ceiling, purple comes only from one ink lying on the other. */
.blue { fill: url(#blue-grain); animation: stamp 0.18s ease-out; }
.pink { fill: var(--pink); mix-blend-mode: multiply; animation: stamp 0.18s ease-out; }

.perfect { fill: var(--purple); }
.sparks, .tiptoe { fill: none; stroke: var(--pink); stroke-width: 3.5; stroke-linecap: round; }
.tiptoe { stroke-dasharray: 0 6.5; }
.tread { fill: none; stroke: var(--paper); stroke-width: 2.8; stroke-linecap: round; }
.tread.studded { stroke-width: 5.6; }
.sole { display: inline-block; flex: none; width: 1.05em; fill: var(--purple); vertical-align: middle; }

.count { font: 700 16px var(--font-sans); fill: var(--deep-blue); }
.count.first { text-decoration: underline; }
.trail { fill: none; stroke: var(--blue); stroke-width: 3; stroke-dasharray: 0 9; stroke-linecap: round; }

.creak path { fill: none; stroke: var(--gold); stroke-width: 4; stroke-linejoin: round; }
.creak text { font: italic 700 14px var(--font-heading); fill: var(--brown); text-anchor: end; stroke: var(--paper); stroke-width: 4; paint-order: stroke; }

.cat { transition: translate 0.6s cubic-bezier(0.5, -0.3, 0.3, 1.25); stroke-linecap: round; stroke-linejoin: round; }
.fur { fill: var(--orange); stroke: var(--ink); stroke-width: 2.5; }
.tail { fill: none; stroke: var(--orange); stroke-width: 9; transform-origin: 18px 26px; animation: flick 3s ease-in-out infinite; }
.whiskers { fill: none; stroke: var(--ink); stroke-width: 2; }
.purr { fill: var(--yellow); opacity: 0.6; }

.paw { fill: var(--orange); }
.paw circle { fill: none; stroke: var(--orange); stroke-width: 3; stroke-dasharray: 6 7; }
.paw.chosen circle { fill: var(--yellow); stroke: var(--ink); stroke-dasharray: none; }
.thump circle { fill: none; stroke: var(--yellow); opacity: 0.65; animation: ripple 0.5s ease-out; }

@keyframes ripple { from { scale: 0; } }
@keyframes stamp { from { opacity: 0; } }
@keyframes flick { 50% { rotate: 14deg; } }

@media (max-width: 600px) {
  .count { font-size: 23px; translate: 0 0; }
}
