<svg xmlns="http://www.w3.org/2000/svg" viewBox="-16 -16 32 32">
  <circle r="16" fill="#123f4d"/>
  <circle r="12" fill="#1b7a78"/>
  <circle r="8" fill="#e9d27c"/>
  <circle r="4" fill="#c2402a"/>
</svg>
