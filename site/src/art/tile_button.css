.tile { position: absolute; min-width: 0; min-height: 0; padding: 0; border: 0; border-radius: 8%; background: none; box-shadow: none; cursor: pointer; touch-action: manipulation; }
.tile:focus-visible { outline: 3px solid var(--purple); outline-offset: -3px; }

@media (hover: hover) {
  .tile:hover { background: #4f2fa712; }
}
