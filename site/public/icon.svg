<svg xmlns="http://www.w3.org/2000/svg" viewBox="0 0 32 32">
  <circle cx="16" cy="16" r="14.5" fill="#f7cd5a" stroke="#8a5d10" stroke-width="3"/>
  <ellipse cx="13" cy="21" rx="4.5" ry="3.5" fill="#1c2326"/>
  <path d="M16.5 21V8q1 3 5 5" fill="none" stroke="#1c2326" stroke-width="2" stroke-linejoin="round"/>
</svg>
