<svg xmlns="http://www.w3.org/2000/svg" viewBox="0 0 32 32">
  <rect width="32" height="32" rx="6" fill="#931f2b"/>
  <circle cx="16" cy="16" r="12" fill="#fdfbf6"/>
  <circle cx="16" cy="16" r="9.5" fill="none" stroke="#2f5fa8" stroke-width="2"/>
</svg>
