.ceiling { scroll-margin: calc(var(--cornice) + 0.4rem); }
.panel { fill: var(--paper); }

.bare { fill: #dbe6f5; }
.preview { opacity: 0.4; }

/* The print that you're looking at mustn't be taken for one that a hint has circled. */
.glance { opacity: 0.3; }

.broom { stroke: var(--ink); stroke-width: 2.5; stroke-linejoin: round; }
.handle { fill: var(--orange); }
.bristles { fill: var(--yellow); }
.binding { fill: var(--pink); }
.shaken { animation: shake 0.35s; }

@keyframes shake {
  15% { translate: 0 -9px; rotate: 0.5deg; }
  45% { translate: 0 5px; rotate: -0.4deg; }
  75% { translate: 0 -2px; }
}


