.passage { display: grid; gap: 0.6rem; padding: 0 var(--edge) var(--edge); }
.line {
  display: flex;
  flex-flow: row wrap;
  align-items: center;
  gap: 0.5rem 1.25rem;
  max-width: none;
}
h2, p { margin: 0; }
h2 { width: 8rem; white-space: nowrap; }
.showing { font-variant-numeric: tabular-nums; }
.field, label { display: flex; align-items: center; gap: 0.4rem; white-space: nowrap; }
.field { flex-wrap: wrap; }
input { width: 5.5rem; }

/* It changes as a field is left, which mustn't move the button that's being pressed. */
.extent { width: 13rem; }

@media (max-width: 44rem) {
  h2 { width: 100%; }
  .end-name { width: 2.4rem; }
}
