header { display: flex; flex-wrap: wrap; align-items: center; gap: 0.8rem; }
.packet-number { font-size: 1.5rem; }
.who { flex: 1; overflow-wrap: anywhere; }
.load { text-align: right; }

ol { margin-bottom: 0; padding: 0; list-style: none; }

li {
  display: grid;
  grid-template-columns: auto 12.5rem minmax(0, 1fr);
  align-items: start;
  gap: 0.3rem 0.6rem;
  margin: 0;
  padding: 0.35rem 0;
  border-top: 1px solid var(--border);
  line-height: 1.3;
  break-inside: avoid;
}

h4 { font-size: inherit; }
.leg-number { display: grid; place-items: center; width: 1.5rem; height: 1.5rem; border: 1px solid; border-radius: 50%; font-size: 0.75rem; font-weight: 700; }

.stops, .building { display: flex; flex-wrap: wrap; align-self: center; gap: 0.25rem 0.3rem; }
.approach { width: 100%; }
.building { width: 100%; padding: 0.35rem 0.5rem; border: 1px solid var(--packet); border-left-width: 4px; border-radius: 4px; }
.building b { width: 100%; }

.door { display: inline-flex; align-items: center; gap: 0.25rem; min-width: 3.2rem; font-variant-numeric: tabular-nums; }
.door::before { content: ""; width: 0.8rem; height: 0.8rem; border: 1px solid; border-radius: 2px; }

@media screen and (max-width: 40rem) {
  li { grid-template-columns: auto minmax(0, 1fr); }
  .stops { grid-column: 2; }
  .load { width: 100%; text-align: left; }
}
