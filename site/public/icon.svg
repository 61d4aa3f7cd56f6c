<svg xmlns="http://www.w3.org/2000/svg" viewBox="0 0 32 32">
  <rect width="32" height="32" rx="6" fill="#1f3d33"/>
  <circle cx="16" cy="20" r="8" fill="#f6d3b5"/>
  <path d="M9 14c-1-10 15-10 14 0z" fill="#a46bb8"/>
  <ellipse cx="16" cy="14" rx="13" ry="2.2" fill="#a46bb8"/>
  <path d="M13 20v.1M19 20v.1" stroke="#33261f" stroke-width="2.4" stroke-linecap="round"/>
</svg>
