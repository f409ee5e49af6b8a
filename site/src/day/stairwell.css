.scene { position: relative; display: grid; container-type: inline-size; }

.landing { fill: var(--paper); }
.stair { fill: none; stroke: #d9c9a6; stroke-width: 2; }
.shadow { fill: #d9c9a6; opacity: 0.45; }
.doormat { fill: #f2e3bc; stroke: #d9c9a6; stroke-width: 5; stroke-dasharray: 2 4; }
.well { fill: #cfe0f7; stroke: var(--deep-blue); stroke-width: 10; }
.balusters { fill: none; stroke: var(--paper); stroke-width: 4; stroke-dasharray: 0 20; stroke-linecap: round; }
.walker { transition: translate 0.15s linear; }

.encounter { display: flex; gap: 1.25rem; align-items: center; margin-bottom: 0.75rem; }
.neighbor { flex: none; width: 5rem; }

/* There's room for the neighbor to stand in the well. */
@media (min-width: 700px) {
  .encounter { position: absolute; z-index: 1; inset: 35% 27% 35% 4%; margin: 0; font-size: 2.15cqw; pointer-events: none; }
  .neighbor { width: 13.5cqw; margin-top: -3cqw; }
}
