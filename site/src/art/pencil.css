.ring { fill: none; stroke: var(--ink); stroke-width: 3.5; stroke-linecap: round; stroke-dasharray: 1; animation: scribble 0.35s ease-out; }

.tick, .cross { stroke-linecap: round; stroke-linejoin: round; }
.tick { fill: var(--pencil); }
.cross { fill: #c8281e; }
.tick path, .cross path { fill: none; stroke: var(--paper); stroke-width: 3; }

.gap rect { fill: none; stroke: var(--deep-pink); stroke-width: 4; stroke-dasharray: 9 7; }
.gap text { font: 700 42px var(--font-heading); fill: var(--deep-pink); text-anchor: middle; stroke: var(--paper); stroke-width: 6; paint-order: stroke; }

@keyframes scribble { from { stroke-dashoffset: 1; } }
