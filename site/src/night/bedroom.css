.piece { text-transform: capitalize; }
.rounds { display: flex; }
.rounds button:first-child { margin-right: -2px; border-radius: var(--radius) 0 0 var(--radius); }
.rounds button:last-child { border-radius: 0 var(--radius) var(--radius) 0; }
.play { min-width: 6.4rem; }
input[type="range"] { flex: 1 1 5rem; width: auto; min-width: 5rem; margin-inline: 0.4rem; accent-color: var(--pink); }

@media (max-width: 600px) {
  input[type="range"] { flex-basis: 60%; }
}
