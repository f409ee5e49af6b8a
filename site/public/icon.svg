<svg xmlns="http://www.w3.org/2000/svg" viewBox="-40 -40 80 80">
  <rect x="-40" y="-40" width="80" height="80" rx="16" fill="#fbf4e4"/>
  <g fill="#4f93f0" transform="translate(-7)">
    <path id="shoe" d="M-2-32C9-32 16-20 16-9C16-1 13 5 11 10H-9C-11 3-15-3-15-12C-15-23-11-32-2-32ZM-10 15H11V23C11 30 6 33 0 33C-6 33-10 30-10 23Z"/>
  </g>
  <use href="#shoe" x="7" fill="#ff52b1" opacity="0.8"/>
</svg>
