<svg xmlns="http://www.w3.org/2000/svg" viewBox="0 0 32 32">
  <rect width="32" height="32" rx="8" fill="#2c3470"/>
  <path d="M6 9h13M13 16h13M9 23h11" stroke="#ffd98a" stroke-width="4" stroke-linecap="round"/>
  <path d="M16 4v24" stroke="#fff" stroke-width="2" stroke-linecap="round"/>
</svg>
