.rhythm { display: grid; gap: 0.55rem; padding: 0.9rem var(--edge); }
h2, p { margin: 0; }

.pad {
  display: grid;
  place-content: center;
  gap: 0;
  height: 4.6rem;
  border: 2px solid #ffa176;
  border-radius: 0.9rem;
  background: #ffa1761f;
  text-align: center;
  touch-action: none;
  user-select: none;
  transition: background 200ms;
}
.pad:active { background: #ffa17680; transition: none; }
.pad strong { color: #ffbe9f; font-size: 1.2rem; }

.steps { display: grid; grid-template-columns: repeat(8, 1fr); gap: 0.25rem; }
.steps hr { grid-column: 1 / -1; margin: 0.1rem 0; border: none; border-top: 2px solid #ffa176; }
.step {
  height: 1.9rem;
  border: 1px dashed var(--input);
  border-radius: 0.4rem;
  color: var(--muted-foreground);
  font-size: 0.72rem;
  text-align: center;
}
.step.entered { border: none; background: var(--accent); color: var(--foreground); }
.step[aria-pressed="true"] { background: #ffa176; color: var(--ink); font-weight: 700; }
.step.current { box-shadow: 0 0 0 2px white; }

.step-count { display: flex; align-items: center; }
.step-count span { width: 4.6rem; text-align: center; }
.clear { margin-left: auto; }
.finding { min-height: 2lh; }

/* Under the report in a short window, Build still has to show. The steps keep their size. */
@media (width > 70rem) and (height < 56rem) {
  .rhythm { gap: 0.4rem; padding-block: 0.6rem; }
  .pad { height: 3.7rem; }
}
