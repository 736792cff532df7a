@import "stet/look";

@palette { color: #d9a441; gray: warm }

.studio { display: grid; grid-template-columns: 16rem min(100dvh, 60rem); }
.plate { position: relative; }
.plate svg { display: block; width: 100%; }
#print { will-change: transform; }
#surface { position: absolute; inset: 0; cursor: crosshair; touch-action: none; }
