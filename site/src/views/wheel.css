svg { display: block; width: 100%; }
polyline { fill: none; stroke-linejoin: round; }
.rim { fill: var(--background); stroke: var(--border); }
.thread { stroke: #f59fcb; }
.pin { fill: #b9aede; }
.needle { stroke: var(--squeeze); stroke-width: 2; }
.bead { fill: var(--squeeze); }
