ol, li { margin: 0; padding: 0; list-style: none; }
.workloads > li { padding: 0.4rem; }
.workloads > li + li { border-top: 1px solid var(--border); }

.line {
  display: grid;
  grid-template-columns: minmax(0, 1fr) auto 5.2rem;
  align-items: center;
  gap: 0 0.6rem;
  padding: 0.15rem 0.5rem;
  border-radius: var(--radius);
  font-variant-numeric: tabular-nums;
}

.packet { font-size: 0.85rem; }
.about { display: flex; flex-wrap: wrap; align-items: center; gap: 0.2rem 0.4rem; }
.give { color: var(--muted-foreground); font-weight: 400; }
.time { text-align: right; white-space: nowrap; }
.chosen { background: color-mix(in srgb, var(--packet) 14%, transparent); }

/* A long list scrolls by itself, so that the map stays in sight. */
@media screen and (min-width: 60.01rem) {
  .workloads { max-height: 41.2rem; overflow-y: auto; }
}
