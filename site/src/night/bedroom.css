.overhead { display: grid; grid-template-columns: minmax(0, 1fr); gap: 0.6rem; align-items: start; }
.caption { scroll-margin: 0.4rem; }
.piece { text-transform: capitalize; }
.rounds { display: flex; }
.rounds button:first-child { margin-right: -2px; border-radius: var(--radius) 0 0 var(--radius); }
.rounds button:last-child { border-radius: 0 var(--radius) var(--radius) 0; }
.play { min-width: 6.4rem; }
input[type="range"] { flex: 1 1 5rem; width: auto; min-width: 5rem; margin-inline: 0.4rem; accent-color: var(--pink); }

/* While a hint or a line is showing, the ceiling shrinks if it must, to leave room for the longest. */
.hinting, .presenting { --room-for-words: 16.5rem; }
:is(.hinting, .presenting) :global(.ceiling) { justify-self: center; width: min(100% - 2 * var(--cornice) - 4px, 1.5 * (100dvh - var(--room-for-words))); }

@media (pointer: coarse) {
  .hinting, .presenting { --room-for-words: 19rem; }
}

/* In a small window, the words come straight after the ceiling, and the other controls follow. */
@media (max-width: 960px), (max-height: 30rem) {
  .hinting, .presenting { --room-for-words: 16rem; }
  .hinting :global(#ask), .hinting :global(#hint) { order: -1; }
  .presenting .tools { order: 1; }
}

/* If it's wider than it's tall, they all go beside the ceiling. */
@media (orientation: landscape) and (max-width: 960px), (max-height: 30rem) {
  .hinting, .presenting { --room-for-words: 0rem; grid-template-columns: minmax(0, 135dvh) minmax(min(18rem, 50%), 1fr); }
  .hinting .thought { grid-column: span 2; }
  .presenting { grid-template-rows: auto 1fr; }
  .presenting :global(.ceiling) { grid-row: span 2; }
}

@media (max-height: 30rem) {
  :is(.hinting, .presenting) :global(.ceiling) { --cornice: 5px; }
}

@media (max-width: 600px) {
  input[type="range"] { flex-basis: 60%; }
}
