.doorstep { display: flex; gap: 1.75rem; align-items: start; margin-block: 0.75rem; font-size: 1.05rem; }
.doorstep .speech { margin-top: 1.5rem; }
.neighbor { flex: none; width: min(7.5rem, 28%); }
