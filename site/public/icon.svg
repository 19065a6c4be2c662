<svg xmlns="http://www.w3.org/2000/svg" viewBox="0 0 32 32">
  <rect width="32" height="32" rx="6" fill="#11151c"/>
  <path fill="#62c6f2" d="M5 8h6v19H5z"/><path fill="#ff8a73" d="M13 21h6v6h-6z"/><path fill="#c9a2ff" d="M21 5h6v22h-6z"/>
  <path fill="#ffd12e" d="M2 15h28v3H2z"/>
</svg>
