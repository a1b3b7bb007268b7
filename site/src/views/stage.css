.stage {
  display: grid;
  grid-template: 15.5rem auto / var(--gutter) minmax(0, 1fr);
  padding: 0.75rem var(--edge) 0;
  /* These are two hills and the sky. */
  background:
    radial-gradient(75% 62% at 22% 120%, #3b2a5c 99%, transparent),
    radial-gradient(55% 42% at 85% 95%, #49316a 99%, transparent),
    linear-gradient(#1b1846, #3d2a6b 45%, #94497a 78%);
}

.wings {
  display: flex;
  flex-direction: column;
  justify-content: space-between;
  padding: 0.9rem 1.75rem 0.9rem 0;
}
.forecast { margin: 0; font: italic 1.05rem / 1.35 var(--font-heading); white-space: pre-line; }
.headcount { display: flex; align-items: center; gap: 0.25rem; white-space: nowrap; }
.headcount :global(button) { border: 1px solid var(--input); }
.headcount span { width: 5.2rem; text-align: center; font-weight: 600; }

.hint {
  grid-column: 1 / -1;
  margin: 0 calc(-1 * var(--edge));
  padding: 0.5rem var(--edge);
  background: #2a2148;
  text-align: center;
}

.troupe {
  position: relative;
  display: flex;
  flex-direction: column;
  max-width: calc(var(--people) * var(--place));
}

/* The first person holds the lantern's pole. */
.troupe::before {
  content: "";
  position: absolute;
  inset: 25% auto 0 -2px;
  width: 4px;
  background: #b98a5a;
}

.rigging {
  position: relative;
  flex: 1;
  /* Three rows of stars, each with its own spacing, look scattered. */
  background:
    radial-gradient(circle at 30% 20%, #fff9 0.5px, transparent 1.5px) 0 0 / 173px 130px repeat-x,
    radial-gradient(circle at 70% 55%, #fff6 0.5px, transparent 1.5px) 0 0 / 251px 130px repeat-x,
    radial-gradient(circle at 90% 35%, #fff8 0.5px, transparent 1.5px) 0 0 / 397px 130px repeat-x;
}
.rigging svg { position: absolute; inset: 0; width: 100%; height: 100%; overflow: visible; }
.string { fill: none; stroke: #b9aede; stroke-width: 1.5; vector-effect: non-scaling-stroke; }
.string.tugging { stroke: var(--squeeze); stroke-width: 3.5; }

.lantern {
  position: absolute;
  top: 50%;
  display: grid;
  place-items: center;
  width: 2.3rem;
  height: 2.8rem;
  translate: -50% -50%;
  border-block: 4px solid #b98a5a;
  border-radius: 38%;
  background: #4d4080;
  font-size: 1.1rem;
  font-weight: 700;
  transition: box-shadow 120ms;
}
.lantern.lit {
  background: var(--squeeze);
  color: var(--ink);
  box-shadow: 0 0 2rem 0.4rem #ffb84d80;
}

.place { container-type: inline-size; display: grid; justify-items: center; gap: 0.3rem; }
.knot {
  width: min(1.9rem, 94cqw);
  height: 1.9rem;
  border: 1.5px dashed #b9aede;
  border-radius: 1rem;
  font-size: min(0.85rem, 52cqw);
  font-weight: 700;
  text-align: center;
}
.knot:hover { border-color: white; border-style: solid; }
.knot[aria-pressed="true"] { border: none; background: #d9d1f5; color: var(--ink); }
.knot.tugging { background: var(--squeeze); }

.person { position: relative; display: block; width: 100%; background: none; }
.person:hover { filter: brightness(1.15); }

.glow { position: absolute; inset: 0; z-index: 1; pointer-events: none; }
.glow::after {
  content: "";
  position: absolute;
  top: 60%;
  left: 50%;
  width: min(1.2rem, 32cqw);
  aspect-ratio: 1;
  translate: -50% -50%;
  border-radius: 50%;
  background: #fff8dc;
  box-shadow: 0 0 3px 3px var(--squeeze), 0 0 1.4rem min(0.6rem, 14cqw) #ffb84db0;
}
.glow.arriving { animation: arrive min(calc(var(--beat) * 0.6), 260ms) ease-out; }
.place:first-child .glow { --from: -50% -120%; }

@keyframes arrive { from { translate: var(--from, -100% 0); } }

@media (max-width: 44rem) {
  .stage { grid-template: auto 11rem auto / minmax(0, 1fr); }
  .wings { flex-direction: row; align-items: start; gap: 0.5rem; height: 4rem; padding: 0; }
  .forecast { font-size: 0.85rem; }
  .lantern { width: 1.5rem; height: 2rem; font-size: 0.85rem; }
}
