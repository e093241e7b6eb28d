<svg xmlns="http://www.w3.org/2000/svg" viewBox="0 0 32 32">
  <rect width="32" height="32" rx="7" fill="#cf4430"/>
  <path d="M6 23h4m4-7h4m4-7h4" stroke="#fff6e3" stroke-width="6" stroke-linecap="round"/>
</svg>
