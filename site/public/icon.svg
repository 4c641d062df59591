<svg xmlns="http://www.w3.org/2000/svg" viewBox="-2 0 36 36" fill="none">
  <rect x="-2" width="36" height="36" rx="7" fill="#10233f"/>
  <path d="M1 24h2v-3a13 13 0 0 1 26 0v3h2" stroke="#e6eefb" stroke-width="2"/>
  <circle cx="16" cy="21" r="7" stroke="#ffc24b" stroke-width="4"/>
</svg>
