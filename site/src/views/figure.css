.figure { --shirt: oklch(52% 0.09 var(--hue)); position: relative; display: block; }
.figure.squeezing { --shirt: oklch(72% 0.16 var(--hue)); }

.skin-0 { --skin: #e8b48c; }
.skin-1 { --skin: #c68a5e; }
.skin-2 { --skin: #f6d3b6; }
.skin-3 { --skin: #a06c48; }
.hair-0 { --hair: #7d4526; }
.hair-1 { --hair: #171021; }
.hair-2 { --hair: #c98b3a; }

.arms { position: absolute; inset: 0; width: 100%; height: 100%; overflow: visible; }
.arms path {
  fill: none;
  stroke-linecap: round;
  stroke-linejoin: round;
  vector-effect: non-scaling-stroke;
}
.sleeves { stroke: var(--shirt); stroke-width: min(9px, 13cqw); transition: stroke 120ms; }
.hands { stroke: var(--skin); stroke-width: min(11px, 17cqw); }

.body {
  position: relative;
  display: block;
  width: min(84%, 3.6rem);
  margin-inline: auto;
  overflow: visible;
  transform-origin: bottom;
  transition: scale 120ms;
}
.squeezing .body { scale: 1.05 0.95; }
.body path { stroke-linecap: round; stroke-linejoin: round; }
.shirt { fill: var(--shirt); transition: fill 120ms; }
.head { fill: var(--skin); }
.hair { fill: var(--hair); }
.legs { fill: none; stroke: #1a1430; stroke-width: 7; }

/* A beat replaces these, and a browser drops a click that began on something that's gone. */
.face, .cheeks { pointer-events: none; }
.face { fill: none; stroke: #2b1620; stroke-width: 2; }
.cheeks { stroke: #f0605a80; stroke-width: 6; }
