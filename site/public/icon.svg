<svg xmlns="http://www.w3.org/2000/svg" viewBox="0 0 32 32">
  <rect width="32" height="32" rx="8" fill="#1f6b52"/>
  <path d="M9 16.5l5 5 9-11" fill="none" stroke="#fcfaf4" stroke-width="3.5" stroke-linecap="round" stroke-linejoin="round"/>
</svg>
