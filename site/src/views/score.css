.score { padding: 0 var(--edge) var(--edge); }
.score > svg {
  display: block;
  width: 100%;
  height: 140px;
  border-radius: 0.5rem;
  background: var(--background);
}
.column { overflow: visible; }
.cursor { fill: #ffffff1c; }
.tapped { fill: #ffa1761f; }
.yours { fill: #ffbe9f; }
.staff { stroke: var(--tint); opacity: 0.16; }
.note { fill: var(--tint); }
.barline { stroke: var(--muted-foreground); stroke-dasharray: 3 3; }
text { fill: var(--muted-foreground); font-size: 11px; }
