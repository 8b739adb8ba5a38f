<svg xmlns="http://www.w3.org/2000/svg" viewBox="0 0 32 32">
  <clipPath id="planet"><circle cx="16" cy="16" r="15"/></clipPath>
  <g clip-path="url(#planet)">
    <path fill="#35589a" d="M0 0h32v32H0z"/>
    <path fill="#b0695a" d="M0 8h32v18H0z"/>
    <path fill="#f6dc9c" d="M0 13h32v7H0z"/>
    <ellipse cx="20" cy="20" rx="6" ry="4" fill="#cf3f2a"/>
  </g>
</svg>
