<svg xmlns="http://www.w3.org/2000/svg" viewBox="0 0 100 100">
  <path d="M17 44C2 38 2 8 32 8c8-3 28-3 36 0 30 0 30 30 15 36l2 42q0 8-8 8H23q-8 0-8-8z" fill="#f0c47c" stroke="#a55f24" stroke-width="9" stroke-linejoin="round"/>
  <rect x="34" y="36" width="32" height="28" rx="6" fill="#ffe766" stroke="#d9a400" stroke-width="3" transform="rotate(-10 50 50)"/>
</svg>
