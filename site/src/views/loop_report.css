.report {
  display: grid;
  grid-template-columns: 7.2rem minmax(0, 1fr);
  align-items: center;
  gap: 0.5rem;
  padding: 0.9rem var(--edge);
}
.report > p, .report > button { grid-column: 1 / -1; }
.report > :global(svg) { max-width: 14rem; margin-inline: auto; }
p { margin: 0; }
.length strong {
  display: block;
  color: var(--squeeze);
  font: 700 2.5rem / 1.15 var(--font-heading);
}
.progress { margin-top: 0.5rem; font-variant-numeric: tabular-nums; }
.verdict { min-height: 2lh; }

/* In a short window, this leaves room below for the rhythm's Build button. */
@media (width > 70rem) and (height < 56rem) {
  .report { grid-template-columns: 9rem minmax(0, 1fr); gap: 0.35rem; padding-block: 0.6rem; }
}
