.transport {
  display: flex;
  flex-wrap: wrap;
  align-items: center;
  gap: 0.5rem;
  padding: 0.6rem var(--edge);
}
.play { width: 6.5rem; border-radius: 2rem; font-weight: 700; }
.counter {
  width: 6rem;
  color: var(--muted-foreground);
  font-variant-numeric: tabular-nums;
  white-space: nowrap;
}
.tempo { display: flex; align-items: center; gap: 0.6rem; margin-left: auto; }
.tempo input { width: 8rem; }
.tempo span {
  width: 8.5rem;
  color: var(--muted-foreground);
  font-size: 0.85rem;
  white-space: nowrap;
}
select { width: auto; border-color: var(--border); }

/* There's no room for it here, and the beat's number is under the score too. */
@media (max-width: 79rem) {
  .counter { display: none; }
}

@media (max-width: 44rem) {
  .transport { column-gap: 0.25rem; }
  .tempo { flex: 1 1 10rem; flex-direction: column; align-items: start; gap: 0; }
  .tempo input { width: 92%; }
}
