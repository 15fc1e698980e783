<svg xmlns="http://www.w3.org/2000/svg" viewBox="0 0 32 32" fill="none" stroke-width="2">
  <rect width="32" height="32" rx="7" fill="#0a0b16"/>
  <circle cx="16" cy="11" r="7" stroke="#64f7c6"/>
  <circle cx="21" cy="20" r="7" stroke="#8f8cff"/>
  <circle cx="11" cy="20" r="7" stroke="#f764a1"/>
</svg>
