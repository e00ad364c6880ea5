<svg xmlns="http://www.w3.org/2000/svg" viewBox="0 0 32 32" fill="none">
  <rect width="32" height="32" rx="7" fill="#16232e"/>
  <path d="M4 11h24M16 11v14" stroke="#e08f55" stroke-width="6"/>
  <path d="M10 6.5v9M22 6.5v9M11 25h10" stroke="#f3e3c3" stroke-width="3"/>
</svg>
