<svg xmlns="http://www.w3.org/2000/svg" viewBox="0 0 32 32" fill="none" stroke-width="3.2" stroke-linecap="round">
  <rect width="32" height="32" rx="8" fill="#0b1222"/>
  <path d="M6 10c11 0 9 12 20 12" stroke="#f5b04c"/>
  <path d="M6 22c11 0 9-12 20-12" stroke="#6cb8ff"/>
</svg>
