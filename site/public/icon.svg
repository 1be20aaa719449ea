<svg xmlns="http://www.w3.org/2000/svg" viewBox="0 0 32 32">
  <rect width="32" height="32" rx="7" fill="#24553f"/>
  <path d="M6 26C8 14 14 11 26 10" fill="none" stroke="#fff" stroke-width="3" stroke-linecap="round"/>
</svg>
