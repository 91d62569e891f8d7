<svg xmlns="http://www.w3.org/2000/svg" viewBox="0 0 32 32">
  <rect width="32" height="32" rx="7" fill="#4338ca"/>
  <path d="M3 10h26M3 22h26" stroke="#a9b1ff" stroke-width="1.5"/>
  <path d="M9 10l14 12" stroke="#fff" stroke-width="2.5"/>
  <circle cx="9" cy="10" r="4" fill="#fff"/>
  <circle cx="23" cy="22" r="4" fill="#fff"/>
</svg>
