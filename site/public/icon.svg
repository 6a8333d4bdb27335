<svg xmlns="http://www.w3.org/2000/svg" viewBox="0 0 32 32">
  <rect width="32" height="32" rx="7" fill="#151b25"/>
  <path d="M 11 5 L 6 19 M 18 5 V 22 M 26 5 V 22" stroke="#aeb9c7"/>
  <circle cx="6" cy="19" r="4" fill="#ffb940"/>
  <circle cx="18" cy="22" r="4" fill="#cfd8e3"/>
  <circle cx="26" cy="22" r="4" fill="#d98a6e"/>
</svg>
