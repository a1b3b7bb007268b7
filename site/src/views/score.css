.score { position: relative; margin: 0 var(--edge) var(--edge); }
.score > svg {
  display: block;
  width: 100%;
  height: 140px;
  border-radius: 0.5rem;
  background: var(--background);
}
.column { overflow: visible; }
.cursor { fill: #ffffff1c; }
.tapped { fill: #ffa1761f; }
.yours { fill: #ffbe9f; }
.staff { stroke: var(--tint); opacity: 0.16; }
.note { fill: var(--tint); }
.barline { stroke: var(--muted-foreground); stroke-dasharray: 3 3; }
text { fill: var(--muted-foreground); font-size: 11px; }

.buttons { position: absolute; inset: 0; display: flex; }
.buttons button { flex: 1; min-width: 0; height: 100%; border-radius: 0; cursor: pointer; }
.buttons .chosen { box-shadow: inset 0 -3px var(--squeeze); background: #ffc65c0f; }

@media (hover: hover) {
  .buttons button:hover { background: #ffffff12; }
}
