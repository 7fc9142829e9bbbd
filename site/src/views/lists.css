.pasted-lists {
  display: grid;
  grid-template-columns: minmax(0, 2fr) minmax(0, 3fr);
  gap: 1rem;
}

.pasted-list {
  --code-min-height: 15rem;
  --code-max-height: var(--code-min-height);
  display: flex;
  flex-direction: column;
  gap: 0.6rem;
}

.pasted-list:first-child { --code-min-height: 29rem; grid-row: span 2; }
.pasted-list:last-child { --code-min-height: 7rem; }
.pasted-list p { font-size: 0.875rem; }
code { white-space: nowrap; }

.problems { display: grid; gap: 0.4rem; margin: 0; padding: 0; list-style: none; font-size: 0.85rem; }
.problems li { margin: 0; padding-left: 0.6rem; border-left: 3px solid var(--warning); }
.problems b { display: block; overflow-wrap: anywhere; }

@media (max-width: 56rem) {
  .pasted-lists { grid-template-columns: minmax(0, 1fr); }
  .pasted-list:first-child { --code-min-height: 15rem; }
}
