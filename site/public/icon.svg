<svg xmlns="http://www.w3.org/2000/svg" viewBox="0 0 32 32">
  <path d="M2 24C1 14 8 6 16 6s15 8 14 18c0 4-28 4-28 0z" fill="#e2572f" stroke="#8f2d1c" stroke-width="2"/>
  <g fill="white"><circle cx="11.5" cy="17" r="4"/><circle cx="20.5" cy="17" r="4"/></g>
  <g fill="#3a2a26"><circle cx="13" cy="17" r="2"/><circle cx="22" cy="17" r="2"/></g>
</svg>
