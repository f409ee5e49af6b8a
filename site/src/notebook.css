.entry { display: flex; gap: 0.6rem; align-items: center; margin: 0; padding: 0.25rem 0.75rem; border-top: 1px solid #c7d8f0; }
.chosen { background: #ffe14d80; }
.struck > :global(svg) { opacity: 0.35; filter: grayscale(1); }
.struck .particulars { opacity: 0.6; }
.struck .name { text-decoration: line-through 2px; }
.buttons { display: flex; gap: 0.25rem; }
.particulars { flex: 1; min-width: 0; }

h3 { display: flex; gap: 0.35em; align-items: baseline; margin: 0; font-size: 0.95rem; line-height: 1.25; white-space: nowrap; }
h3 :global(svg) { width: 0.9em; align-self: center; }
h3 small { overflow: hidden; text-overflow: ellipsis; font-size: 0.78rem; font-style: italic; font-weight: 400; color: var(--pencil); }

.habits { min-height: 2.6em; margin: 0; padding: 0; list-style: none; font-size: 0.82rem; line-height: 1.3; color: var(--deep-blue); }
.habits li { margin: 0; }


.unknown, .unknown button { font-size: inherit; font-style: italic; color: var(--pencil); }
