<svg xmlns="http://www.w3.org/2000/svg" viewBox="0 0 32 32">
  <rect width="32" height="32" rx="5" fill="#f48098"/>
  <circle cx="14" cy="18" r="9" fill="#ffe262"/>
  <path d="M0 20h32v7a5 5 0 0 1-5 5H5a5 5 0 0 1-5-5z" fill="#129aa4"/>
  <path d="M24 0l-3 9 4 7-4 8 2 8" fill="none" stroke="#161a3e" stroke-width="2"/>
</svg>
