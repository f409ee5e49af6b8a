.figure { display: block; width: 100%; overflow: visible; fill: none; stroke: var(--ink); stroke-width: 2; stroke-linecap: round; stroke-linejoin: round; }

.cloth { fill: var(--cloth); }
.hand { fill: var(--skin); }
.boot { fill: var(--ink); }
.white { fill: #fffdf6; }
.pink { fill: var(--pink); }
.yellow { fill: var(--yellow); }

.judge { --cloth: #f0476b; }
.undertaker { --cloth: #3c3470; }
.headmistress { --cloth: #4fa57a; }
.dentist { --cloth: #dcebff; }
.admiral { --cloth: var(--blue); }
.bishop { --cloth: #8a45c4; }
.librarian { --cloth: var(--gold); }
.auditor { --cloth: #9a93b5; }

.arm { transform-origin: -26px 38px; transition: rotate 0.3s; }
.leg { transform-origin: -13px 100px; }
.neck { transform-origin: 0 26px; }
.outraged .right .arm { rotate: 125deg; }
.outraged .neck { rotate: -6deg; }
.beaming .arm { rotate: 55deg; }

/* Anybody who's beaming can't keep their feet still. */
.beaming { --beat: 0.5s; animation: bounce var(--beat) ease-in-out infinite; }
.beaming .leg { animation: kick calc(var(--beat) * 2) ease-in-out infinite; }
.beaming .arm { animation: wave calc(var(--beat) * 2) ease-in-out infinite; }
.beaming .neck { animation: nod calc(var(--beat) * 2) ease-in-out infinite; }
.beaming .right :is(.leg, .arm) { animation-delay: calc(var(--beat) * -1); }

@keyframes bounce { 50% { translate: 0 -2.5%; } }
@keyframes kick { 25% { rotate: 32deg; translate: 0 -5px; } 50% { rotate: 0deg; translate: 0 0; } }
@keyframes wave { 0%, 100% { rotate: 30deg; } 50% { rotate: 115deg; } }
@keyframes nod { 0%, 100% { rotate: -5deg; } 50% { rotate: 5deg; } }
