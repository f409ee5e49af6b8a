.legend { display: flex; justify-content: space-around; gap: 0.25rem; margin: 0; padding: 0.15rem 0.5rem; border-radius: var(--radius); background: var(--paper); color: var(--ink); list-style: none; }
.legend li { display: flex; flex-wrap: wrap; gap: 0 0.3rem; align-items: center; align-content: start; justify-content: center; margin: 0; font-size: 0.8rem; line-height: 1.15; text-align: center; }
.legend svg { width: 3.1rem; isolation: isolate; }

.help { width: min(42rem, 100vw - 2rem); max-width: none; }
h2 { outline: none; }
.rules { margin: 0; padding-left: 1.1rem; }
.rules li { margin-block: 0.4rem; }
.rules li::marker { color: var(--pink); }

@media (max-width: 600px) {
  .legend li { flex: 1; font-size: 0.7rem; }
}
