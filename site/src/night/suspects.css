.parts { flex: 1; }
.parts :global([role="tab"]) { flex: 1; height: auto; padding: 0.15rem 0.3rem; border-radius: var(--radius); white-space: normal; }
.part { display: grid; line-height: 1.15; }
.part small { font-size: 0.72rem; font-weight: 400; color: inherit; }
.point { padding-inline: 0.4rem; }
