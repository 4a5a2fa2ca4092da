<svg xmlns="http://www.w3.org/2000/svg" viewBox="0 0 32 32" fill="none" stroke-width="2" stroke-linecap="round" stroke-linejoin="round">
  <rect width="32" height="32" rx="6" fill="#1c2830"/>
  <path d="M16 0v7" stroke="#c3ced4"/>
  <path d="M9 11q0-5 7-5t7 5z" fill="#e2a93b"/>
  <circle cx="8" cy="23" r="5" stroke="#fff6e0"/>
  <circle cx="24" cy="23" r="5" stroke="#fff6e0"/>
  <path d="M8 23l4-9h9l3 9M8 23h7l6-9" stroke="#e4523f"/>
</svg>
