<svg xmlns="http://www.w3.org/2000/svg" viewBox="0 0 32 32">
  <rect width="32" height="32" rx="7" fill="#07100e"/>
  <path d="M16 17q-1.5 5 0 9" fill="none" stroke="#d2ffe8" stroke-width="4" stroke-linecap="round"/>
  <path d="M4 18C5 2 27 2 28 18z" fill="#5dffb4"/>
</svg>
