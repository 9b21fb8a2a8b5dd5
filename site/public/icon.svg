<svg xmlns="http://www.w3.org/2000/svg" viewBox="0 0 32 32">
  <rect width="32" height="32" rx="8" fill="#f5c518"/>
  <path d="M8 16a8 8 0 1 0 2.4-5.7L8 12.5M8 8v4.5h4.5" fill="none" stroke="#1c2430" stroke-width="2.75" stroke-linecap="round" stroke-linejoin="round"/>
</svg>
