<svg xmlns="http://www.w3.org/2000/svg" viewBox="0 0 32 32">
  <rect width="32" height="32" rx="7" fill="#14698c"/>
  <g fill="none" stroke="white" stroke-width="3" stroke-linecap="round">
    <circle cx="16" cy="16" r="5.5"/>
    <path d="M10.5 16C10.5 9 15 5 22 5M21.5 16C21.5 23 17 27 10 27"/>
  </g>
</svg>
