.pegboard { padding: 0.6rem var(--edge); }
header, .player {
  display: grid;
  grid-template-columns: var(--gutter) minmax(0, 1fr);
  align-items: center;
}
header { margin-bottom: 0.25rem; }
header > * { margin: 0; }
h2, .controls {
  display: grid;
  grid-template-columns: 7.2rem 5.9rem;
  align-items: center;
  gap: 0.4rem;
}
h2 small { font-family: var(--font-sans); font-weight: 400; letter-spacing: 0; }

.name {
  display: flex;
  justify-content: start;
  align-items: center;
  gap: 0.4rem;
  height: 1.6rem;
  padding-inline: 0.5rem;
  border-radius: 1rem;
  color: var(--tint);
  font-weight: 600;
  white-space: nowrap;
}
.sounding .name { background: color-mix(in srgb, var(--tint) 18%, transparent); }
select {
  height: 1.6rem;
  min-height: 0;
  padding-block: 0;
  padding-left: 0.5rem;
  border-color: var(--border);
  font-size: 0.85rem;
}
.silenced .places { opacity: 0.35; }

/* A line runs through each row of pegs, to lead the eye back to its instrument. */
.peg {
  display: grid;
  grid-template-columns: 100%;
  place-items: center;
  height: 1.85rem;
  background: linear-gradient(var(--border) 0 0) center / 100% 1px no-repeat;
}
.peg span {
  display: grid;
  place-content: center;
  width: 0.5rem;
  aspect-ratio: 1;
  border-radius: 50%;
  background: #6b609a;
  font-size: 0.72rem;
  font-weight: 700;
  line-height: 1;
}
.peg:hover span { outline: 2px solid var(--tint); outline-offset: 1px; }
.peg[aria-pressed="true"] span {
  width: min(1.4rem, 96%);
  border: 2px solid var(--tint);
  background: var(--card);
  color: var(--tint);
}
.peg.lit span { background: var(--tint); color: var(--ink); }
.sounding .lit span { box-shadow: 0 0 0.8rem var(--tint); }

@media (max-width: 44rem) {
  header, .player { grid-template-columns: minmax(0, 1fr); }
  h2 small { display: none; }
  .player { margin-top: 0.4rem; }
  .controls { justify-content: space-between; }
  .peg { height: 2.3rem; }
}
