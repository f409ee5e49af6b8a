.wall { fill: #ffd9ea; }
.stripe { fill: var(--paper); opacity: 0.6; }
.dado { fill: #a9c8f3; }
.boards { fill: #f2d9a4; }
.seams { stroke: #d9b771; stroke-width: 2; }
.lamplight { fill: var(--yellow); opacity: 0.65; }

.drawn { fill: none; stroke: var(--ink); stroke-width: 2; stroke-linecap: round; stroke-linejoin: round; }
text { font: 700 16px var(--font-heading); fill: var(--ink); stroke: none; text-anchor: middle; }
.ink { fill: var(--ink); }
.white { fill: #fffdf6; }
.skin { fill: #f3c4a2; }
.purple { fill: #7657c9; }
.blue, polygon { fill: var(--blue); }
.pink, polygon:nth-of-type(3n) { fill: var(--pink); }
.yellow, polygon:nth-of-type(3n + 1) { fill: var(--yellow); }
.panes { stroke: var(--paper); stroke-width: 5; }
.boa { stroke: var(--pink); stroke-width: 16; stroke-dasharray: 0 11; }

.madame { transform-origin: 190px 400px; animation: sway 1s ease-in-out infinite; }
.tap { animation: tap 4.5s infinite backwards; }

@keyframes sway { 50% { rotate: -2.5deg; } }
@keyframes tap { 0%, 100% { opacity: 0.4; } 2%, 30% { opacity: 1; } }
