g { fill: none; stroke: currentColor; stroke-width: 2.2; stroke-linecap: round; stroke-linejoin: round; }
text { font: italic 22px var(--font-heading); fill: currentColor; stroke: none; text-anchor: middle; }

/* A piece fills all of its tiles, whatever its shape. */
.extent { fill: currentColor; fill-opacity: 0.07; stroke-width: 1.2; stroke-dasharray: 3 7; }

.solid { color: var(--brown); }
.solid .outline { fill: var(--yellow); fill-opacity: 0.75; }
.penciled { color: var(--pencil); }
.penciled .outline { fill: #55505e14; }
.first-try { stroke-width: 1; opacity: 0.6; }
