<svg xmlns="http://www.w3.org/2000/svg" viewBox="0 0 32 32">
  <rect width="32" height="32" rx="7" fill="#1b3d47"/>
  <rect x="14" y="14" width="14" height="14" rx="3" fill="#e9bd84"/>
  <path d="M 5 5 l 7 7 m 0 -6 v 6 h -6" fill="none" stroke="#ffcb47" stroke-width="2.5" stroke-linecap="round"/>
</svg>
