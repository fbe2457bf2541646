<svg xmlns="http://www.w3.org/2000/svg" viewBox="0 0 32 32">
  <rect width="32" height="32" rx="6" fill="#1d2231"/>
  <rect x="11" y="4" width="10" height="24" fill="#ffd98e"/>
  <path d="M11 28V20l6-9 4 5v12z" fill="#0f5560"/>
</svg>
