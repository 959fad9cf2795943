<svg xmlns="http://www.w3.org/2000/svg" viewBox="-16 -16 32 32">
  <circle r="16" fill="#173430"/>
  <g transform="rotate(-35)">
    <rect x="-13" y="-6" width="26" height="12" rx="5" fill="#c0392f"/>
    <rect x="-7" y="-6" width="14" height="12" fill="#f8efd9"/>
  </g>
</svg>
