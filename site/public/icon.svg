<svg xmlns="http://www.w3.org/2000/svg" viewBox="0 0 32 32">
  <rect width="32" height="32" rx="7" fill="#1f4d3e"/>
  <path d="M12 27C7 20 5 12 7 5c6 4 9 13 9 22z" fill="#f3c55b"/>
  <path d="M18 27c-2-8-1-17 4-23 4 7 3 16 0 23z" fill="#f6edd8"/>
</svg>
