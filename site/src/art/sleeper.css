.sleeper { flex: none; width: 7.5rem; stroke: var(--ink); stroke-width: 1.5; stroke-linecap: round; stroke-linejoin: round; }
.frame { stroke: var(--gold); stroke-width: 5; }
.white { fill: var(--paper); }
.skin { fill: #f3c4a2; }
.pink { fill: var(--pink); }
.yellow { fill: var(--yellow); }
.blue { fill: var(--blue); }
.quilting { stroke: var(--paper); stroke-dasharray: 2 4; }
.pupils { stroke-width: 5; animation: follow 4s ease-in-out infinite; }

@keyframes follow { 50% { translate: -3px 0; } }

@media (max-width: 600px) {
  .sleeper { display: none; }
}
