.panel { fill: var(--paper); }

.preview { opacity: 0.4; }
