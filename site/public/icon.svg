<svg xmlns="http://www.w3.org/2000/svg" viewBox="0 0 32 32">
  <rect width="32" height="32" rx="7" fill="#2a2148"/>
  <path d="M7 21C7 3 25 3 25 21" fill="none" stroke="#ffc65c" stroke-width="2"/>
  <circle cx="7" cy="22" r="4" fill="#8377b0"/>
  <circle cx="16" cy="22" r="4" fill="#8377b0"/>
  <circle cx="25" cy="22" r="4" fill="#ffc65c"/>
</svg>
