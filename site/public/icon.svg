<svg xmlns="http://www.w3.org/2000/svg" viewBox="0 0 32 32">
  <rect width="32" height="32" rx="7" fill="#12152b"/>
  <path d="M3 8l8 6-8 6z" fill="#f2555a"/>
  <ellipse cx="17" cy="14" rx="12" ry="6.5" fill="#ffc94d"/>
  <rect x="13" y="21" width="8" height="3" rx="1" fill="#fff6e2"/>
</svg>
