ul { display: grid; gap: 0.6rem; margin: 0; padding: 0; list-style: none; }
li { margin: 0; padding-left: 0.6rem; border-left: 3px solid var(--warning); }
b { display: block; overflow-wrap: anywhere; }
