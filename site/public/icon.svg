<svg xmlns="http://www.w3.org/2000/svg" viewBox="0 0 32 32">
  <rect width="32" height="32" rx="7" fill="#14606e"/>
  <path d="M6 18 12 7l14 5-4 13z" fill="#f6e7b9" stroke="#fff" stroke-width="2" stroke-linejoin="round"/>
</svg>
