<svg xmlns="http://www.w3.org/2000/svg" viewBox="0 0 32 32">
  <rect width="32" height="32" rx="7" fill="#4a3470"/>
  <path d="M7 26l1-9 9 1-1-10 9-1M17 18l8 1v6" fill="none" stroke="#f8c174" stroke-width="4" stroke-linejoin="round" stroke-linecap="round"/>
</svg>
