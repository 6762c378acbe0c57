<svg xmlns="http://www.w3.org/2000/svg" viewBox="0 0 32 32">
  <rect width="32" height="32" rx="6" fill="#1a1330"/>
  <path d="M16 3 27 14 16 25 5 14Z" fill="#ffc457"/>
  <circle cx="16" cy="14" r="2.5" fill="#1a1330"/>
  <path d="M2 28Q9 21 16 28Q23 21 30 28" fill="none" stroke="#f5a58a" stroke-width="2"/>
</svg>
