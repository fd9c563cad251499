<svg xmlns="http://www.w3.org/2000/svg" viewBox="0 0 32 32">
  <circle cx="16" cy="16" r="16" fill="#13233c"/>
  <path d="M16 16V3a13 13 0 0 1 11.3 19.5z" fill="#ffc53d"/>
</svg>
