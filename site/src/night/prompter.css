#ask { align-self: start; }

/* This takes a line of its own, unless the Hint button is alone on one. */
.open { display: flex; flex: 1 1 calc(100% - 7rem); flex-wrap: wrap; gap: 0.4rem 0.5rem; align-items: center; justify-content: end; padding: 0.4rem 0.5rem 0.4rem 0.75rem; border-radius: var(--radius); background: var(--yellow); color: var(--ink); scroll-margin: 0.4rem; }
p { flex: 1 1 15rem; margin: 0; font-size: 0.93rem; line-height: 1.3; }
.buttons { display: flex; flex-wrap: wrap; gap: inherit; align-items: center; justify-content: end; }
small { color: inherit; }
.topic { margin-right: 0.4em; font-size: 0.7rem; letter-spacing: 0.12em; text-transform: uppercase; color: var(--deep-pink); }

@media (max-width: 960px), (max-height: 30rem) {
  .open { flex-basis: 100%; }
}

@media (max-height: 22rem) {
  p { font-size: 0.85rem; }
}
