.week { display: flex; gap: 0.2rem; }
button { position: relative; flex-direction: column; gap: 0; width: 2.9rem; min-width: 0; height: 2.7rem; padding: 0; font-size: 0.72rem; line-height: 1.1; }
button[aria-current="step"] { background: var(--yellow); }
button:disabled { border: 1.5px dashed; background: none; color: var(--writing); }
.caught { --portrait: 1.35rem; display: flex; }
.earned { top: -0.5rem; right: -0.35rem; z-index: 1; font-size: 1.1rem; }

@media (max-width: 800px) {
  .week { order: 1; flex-basis: 100%; min-width: 0; }
  button { flex: 1; }
  .caught { --portrait: 1.1rem; }
}
