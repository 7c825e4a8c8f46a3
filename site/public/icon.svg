<svg xmlns="http://www.w3.org/2000/svg" viewBox="0 0 32 32">
  <rect x="1.5" y="1.5" width="29" height="29" fill="#ffe483" stroke="#26231e" stroke-width="3"/>
  <path d="M10 26l6-13 6 13M12 22h8" fill="none" stroke="#26231e" stroke-width="2.6"/>
  <circle cx="16" cy="8.5" r="2.3" fill="none" stroke="#c22f1e" stroke-width="1.7"/>
</svg>
