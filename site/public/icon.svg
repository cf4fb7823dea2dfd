<svg xmlns="http://www.w3.org/2000/svg" viewBox="0 0 32 32">
  <rect width="32" height="32" rx="7" fill="#1c2540"/>
  <rect x="5" y="8" width="22" height="13" rx="2" fill="#f5c63c"/>
  <circle cx="10" cy="23" r="3" fill="#f6eedb"/>
  <circle cx="22" cy="23" r="3" fill="#f6eedb"/>
</svg>
