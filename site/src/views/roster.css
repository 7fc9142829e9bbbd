.roster { margin: 0; padding: 0.4rem; list-style: none; }

li {
  display: grid;
  grid-template-columns: auto minmax(0, 1fr) auto 5.2rem;
  align-items: center;
  gap: 0 0.6rem;
  margin: 0;
  padding: 0.4rem 0.5rem 0.6rem;
  border-radius: var(--radius);
  font-variant-numeric: tabular-nums;
}

input {
  height: 1.8rem;
  min-height: 0;
  padding: 0 0.2rem;
  border-color: transparent;
  background: none;
  box-shadow: none;
  font-weight: 600;
}

input:hover { border-color: var(--border); }
input::placeholder { font-weight: 400; }
.time { text-align: right; white-space: nowrap; }
.roster .packet-number { grid-row: span 2; }
.bar { grid-column: 2 / -1; height: 5px; border-radius: 3px; background: var(--packet); transition: width 0.3s; }
li.chosen { background: color-mix(in srgb, var(--packet) 14%, transparent); }
