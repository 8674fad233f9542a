<svg xmlns="http://www.w3.org/2000/svg" viewBox="0 0 32 32">
  <rect width="32" height="32" rx="7" fill="#17664c"/>
  <path d="M9 26v-8a5 5 0 0 1 5-5h10m-5-6l6 6l-6 6" fill="none" stroke="#ffd95e" stroke-width="4" stroke-linecap="round" stroke-linejoin="round"/>
</svg>
