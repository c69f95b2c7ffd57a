<svg xmlns="http://www.w3.org/2000/svg" viewBox="0 0 32 32">
  <clipPath id="slot"><circle cx="16" cy="16" r="14"/></clipPath>
  <circle cx="16" cy="16" r="14" fill="#fbf3e0"/>
  <path d="M 0 32 L 32 0" stroke="#b3262d" stroke-width="48" stroke-dasharray="5" clip-path="url(#slot)"/>
  <circle cx="16" cy="16" r="14" fill="none" stroke="#dcb565" stroke-width="3"/>
</svg>
