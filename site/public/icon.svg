<svg xmlns="http://www.w3.org/2000/svg" viewBox="0 0 32 32">
  <rect width="32" height="32" rx="7" fill="#12201f"/>
  <g fill="none" stroke="#ffb454" stroke-width="2.4" stroke-linecap="round">
    <circle cx="16" cy="13" r="1.6"/>
    <path d="M16 15v11M9.5 7a9 9 0 0 0 0 12M22.5 7a9 9 0 0 1 0 12"/>
  </g>
</svg>
