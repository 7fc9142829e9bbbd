header { display: flex; flex-wrap: wrap; align-items: baseline; justify-content: space-between; gap: 0 0.8rem; overflow-wrap: anywhere; }
section { padding-top: 0.5rem; border-top: 1px solid var(--border); break-inside: avoid; }
h4 { font-size: 1rem; }

ul { display: grid; grid-template-columns: repeat(auto-fill, minmax(min(17rem, 100%), 1fr)); gap: 0.3rem 1rem; margin: 0.3rem 0 0; padding: 0; list-style: none; }
li { margin: 0; font-variant-numeric: tabular-nums; }
li::before { content: ""; display: inline-block; width: 0.9rem; height: 0.9rem; margin-right: 0.4rem; border: 1px solid; border-radius: 2px; vertical-align: -0.15rem; }
