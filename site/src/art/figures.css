.figure { display: block; width: 100%; overflow: visible; fill: none; stroke: var(--ink); stroke-width: 2; stroke-linecap: round; stroke-linejoin: round; }

.flannels { position: absolute; width: 0; height: 0; }

.cloth, .dyed { fill: var(--cloth); }
.pajamas .cloth { fill: var(--flannel); }
.hand { fill: var(--skin); }
.boot { fill: var(--ink); }
.white { fill: #fffdf6; }
.pink { fill: var(--pink); }
.yellow { fill: var(--yellow); }

.judge { --cloth: #f0476b; --flannel: url(#flannel-judge); }
.undertaker { --cloth: #3c3470; --flannel: url(#flannel-undertaker); }
.headmistress { --cloth: #4fa57a; --flannel: url(#flannel-headmistress); }
.dentist { --cloth: #8fd3ea; --flannel: url(#flannel-dentist); }
.admiral { --cloth: var(--blue); --flannel: url(#flannel-admiral); }
.bishop { --cloth: #8a45c4; --flannel: url(#flannel-bishop); }
.librarian { --cloth: var(--gold); --flannel: url(#flannel-librarian); }
.auditor { --cloth: #9a93b5; --flannel: url(#flannel-auditor); }

.arm { transform-origin: -26px 38px; transition: rotate 0.3s; }
.leg { transform-origin: -13px 100px; }
.neck { transform-origin: 0 26px; }
.outraged .right .arm { rotate: 125deg; }
.outraged .neck { rotate: -6deg; }
.beaming .arm { rotate: 55deg; }

/* Anybody who's beaming can't keep their feet still. */
.beaming { --beat: 0.5s; animation: bounce var(--beat) ease-in-out infinite; }
.beaming .leg { animation: kick calc(var(--beat) * 2) ease-in-out infinite; }
.beaming .arm { animation: wave calc(var(--beat) * 2) ease-in-out infinite; }
.beaming .neck { animation: nod calc(var(--beat) * 2) ease-in-out infinite; }
.beaming .right :is(.leg, .arm) { animation-delay: calc(var(--beat) * -1); }

@keyframes bounce { 50% { translate: 0 -2.5%; } }
@keyframes kick { 25% { rotate: 32deg; translate: 0 -5px; } 50% { rotate: 0deg; translate: 0 0; } }
@keyframes wave { 0%, 100% { rotate: 30deg; } 50% { rotate: 115deg; } }
@keyframes nod { 0%, 100% { rotate: -5deg; } 50% { rotate: 5deg; } }
