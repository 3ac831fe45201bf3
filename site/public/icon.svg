<svg xmlns="http://www.w3.org/2000/svg" viewBox="0 0 32 32">
  <rect width="32" height="32" rx="7" fill="#121826"/>
  <circle cx="16" cy="16" r="10" fill="none" stroke="#ff8a3d" stroke-width="3"/>
  <path d="M16 16V6a10 10 0 0 1 8.66 5z" fill="#ff8a3d"/>
</svg>
