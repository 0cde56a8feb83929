<svg xmlns="http://www.w3.org/2000/svg" viewBox="0 0 32 32">
  <g transform="rotate(24 12 29)">
    <path d="M6 29 8 5h7l2 24z" fill="#b9553a"/>
    <path d="M6.5 2h10v4h-10z" fill="#7a3524"/>
  </g>
  <path d="M2 28h28v3H2z" fill="#5f7847"/>
</svg>
