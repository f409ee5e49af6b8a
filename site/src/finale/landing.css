.finale { max-width: clamp(60rem, 145dvh, 88rem); margin-inline: auto; outline: none; }
h2 { margin: 1.5rem 0 1.75rem; font-size: clamp(1.3rem, 2.6vw, 1.9rem); font-style: italic; font-weight: 700; color: var(--yellow); text-align: center; }

.show { overflow: clip; }
.chorus { position: absolute; inset: auto 2% 11% 21%; display: grid; grid-template-columns: repeat(8, 1fr); align-items: end; }
.dancer { display: block; width: 100%; padding: 0; background: none; cursor: pointer; transform-origin: bottom; transition: scale 0.4s, translate 0.4s; }
.solo { z-index: 1; scale: 1.25; translate: 0 16%; animation: twirl 0.7s ease-in-out; }
.solo::before { content: ""; position: absolute; z-index: -1; inset: -200% -35% -4%; background: #ffe14d90; pointer-events: none; clip-path: polygon(42% 0, 58% 0, 100% 100%, 0 100%); }

.curtain-call { display: grid; grid-template-columns: 1fr auto; gap: 1rem 1.5rem; align-items: center; margin-top: 2.25rem; }
.curtain-call .speech { font-size: 1.15rem; }
.curtain-call .speech::before { display: none; }
.curtain-call .controls { max-width: 24rem; }
.curtain-call .caption { flex-basis: 100%; min-height: 0; }

@keyframes twirl { to { rotate: y 360deg; } }

/* On a phone, the chorus stands in two rows in front of the scenery. */
@media (max-width: 700px) {
  .show { background: #f2d9a4; }
  .chorus { position: relative; inset: auto; grid-template-columns: repeat(4, 1fr); margin-top: -7%; padding: 0 7% 9%; }
  .curtain-call { grid-template-columns: 1fr; }
}
