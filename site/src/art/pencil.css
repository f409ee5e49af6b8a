.ring { fill: none; stroke: var(--ink); stroke-width: 3.5; stroke-linecap: round; stroke-dasharray: 1; animation: scribble 0.35s ease-out; }

@keyframes scribble { from { stroke-dashoffset: 1; } }
