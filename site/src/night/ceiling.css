/* The shadows are the cornice. */
.ceiling {
  position: relative;
  margin: 14px;
  background: #e6dcc8;
  box-shadow: 0 0 0 3px var(--deep-blue), 0 0 0 9px var(--paper), 0 0 0 11px var(--blue), 0 0 0 14px var(--paper), 5px 5px 0 14px var(--pink);
}

svg { display: block; width: 100%; isolation: isolate; }
.panel { fill: var(--paper); }
