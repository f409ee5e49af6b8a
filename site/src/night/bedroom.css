.overhead { display: grid; grid-template-columns: minmax(0, 1fr); gap: 0.6rem; align-items: start; scroll-margin: 0.4rem; }
.piece { text-transform: capitalize; }
.rounds { display: flex; }
.rounds button:first-child { margin-right: -2px; border-radius: var(--radius) 0 0 var(--radius); }
.rounds button:last-child { border-radius: 0 var(--radius) var(--radius) 0; }
.play { min-width: 6.4rem; }
input[type="range"] { flex: 1 1 5rem; width: auto; min-width: 5rem; margin-inline: 0.4rem; accent-color: var(--pink); }

/* A phone that's on its side has no room for a hint below the ceiling. */
@media (max-width: 960px) and (orientation: landscape) {
  .hinting { grid-template-columns: minmax(0, 135dvh) minmax(19rem, 1fr); }
}

@media (max-width: 600px) {
  input[type="range"] { flex-basis: 60%; }
}
