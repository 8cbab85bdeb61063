<svg xmlns="http://www.w3.org/2000/svg" viewBox="0 0 32 32">
  <path d="M8 4h16v24H8z" fill="#f7efdf"/>
  <path d="M8 4l16 8v6L8 10z" fill="#d8352f"/>
  <path d="M8 15l16 8v6L8 21z" fill="#2257b8"/>
  <path d="M8 3h16M8 29h16" stroke="#d9ae5b" stroke-width="5" stroke-linecap="round"/>
</svg>
