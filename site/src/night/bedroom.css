.overhead { display: grid; grid-template-columns: minmax(0, 1fr); gap: 0.6rem; align-items: start; }
.caption { scroll-margin: 0.4rem; }
.piece { text-transform: capitalize; }
.rounds { display: flex; }
.rounds button:first-child { margin-right: -2px; border-radius: var(--radius) 0 0 var(--radius); }
.rounds button:last-child { border-radius: 0 var(--radius) var(--radius) 0; }
.play { min-width: 6.4rem; }
input[type="range"] { flex: 1 1 5rem; width: auto; min-width: 5rem; margin-inline: 0.4rem; accent-color: var(--pink); }

/* While a hint or a line is showing, the ceiling shrinks if it must, to leave room for the longest.
   The room is all of the window's height that isn't ceiling, and 1.5 is the ceiling's 9 tiles by 6.
   Each figure goes by measuring the long hints in sight.tests, which fail if it's too little.

   At 961 px wide, the cornice, the controls and such a hint take 14.5 rem, so this has 2 to spare. */
.hinting, .presenting { --room-for-words: 16.5rem; }
:is(.hinting, .presenting) :global(.ceiling) { justify-self: center; width: min(100% - 2 * var(--cornice) - 4px, 1.5 * (100dvh - var(--room-for-words))); }

/* A touch screen's buttons are taller, so there they take a little over 16.5 rem. */
@media (pointer: coarse) {
  .hinting, .presenting { --room-for-words: 19rem; }
}

/* In a small window, the words come straight after the ceiling, and the other controls follow. So
   only the cornice, Hint and the hint need room, which is 12.5 rem on a touch screen that's 568 px
   wide. They take more on a narrower one, but there the width has shrunk the ceiling already.

   `bring_into_sight`, in sight.stet, shares this 960 px, and so does prompter.css. */
@media (max-width: 960px), (max-height: 30rem) {
  .hinting, .presenting { --room-for-words: 16rem; }
  .hinting :global(#ask), .hinting :global(#hint) { order: -1; }
  .presenting .tools { order: 1; }
}

/* If it's wider than it's tall, they all go beside the ceiling. */
@media (orientation: landscape) and (max-width: 960px), (max-height: 30rem) {
  .hinting, .presenting { --room-for-words: 0rem; grid-template-columns: minmax(0, 135dvh) minmax(min(18rem, 50%), 1fr); }
  .hinting .thought { grid-column: span 2; }
  .presenting { grid-template-rows: auto 1fr; }
  .presenting :global(.ceiling) { grid-row: span 2; }
}

@media (max-height: 30rem) {
  :is(.hinting, .presenting) :global(.ceiling) { --cornice: 5px; }
}

@media (max-width: 600px) {
  input[type="range"] { flex-basis: 60%; }
}
