<svg xmlns="http://www.w3.org/2000/svg" width="240" height="240">
  <filter id="grain" x="0" y="0" width="100%" height="100%">
    <feTurbulence type="fractalNoise" baseFrequency="0.85" numOctaves="2" stitchTiles="stitch"/>
    <feColorMatrix values="0 0 0 0 0.98  0 0 0 0 0.94  0 0 0 0 0.84  2.4 0 0 0 -1.35"/>
  </filter>
  <rect width="240" height="240" filter="url(#grain)"/>
</svg>
