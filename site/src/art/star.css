.star { position: absolute; display: flex; color: var(--ink); rotate: -12deg; }
.star :global(svg) { width: 1em; height: 1em; fill: var(--gold); }
