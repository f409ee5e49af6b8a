.portrait { display: block; flex: none; width: var(--portrait, 3rem); overflow: visible; }

.head { fill: none; stroke: var(--ink); stroke-width: 2; stroke-linecap: round; stroke-linejoin: round; }
.skin { fill: var(--skin); }
.cheek { fill: var(--pink); stroke: none; opacity: 0.45; }
.eyes { stroke-width: 4.5; }
.glasses { fill: #fff4; stroke-width: 1.6; }
.white { fill: #fffdf6; }
.ink { fill: var(--ink); }
.blue { fill: var(--blue); }
.pink { fill: var(--pink); }
.purple { fill: var(--purple); }
.yellow { fill: var(--yellow); }
.orange { fill: var(--orange); }
