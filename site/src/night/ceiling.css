.panel { fill: var(--paper); }
