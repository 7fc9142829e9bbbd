.unknown-streets { display: grid; gap: 0.6rem; padding-bottom: 1rem; border-bottom: 1px solid var(--border); }
ul { display: grid; grid-template-columns: repeat(auto-fill, minmax(17rem, 1fr)); gap: 0.6rem 1rem; margin: 0; padding: 0; list-style: none; }
li { display: flex; align-items: center; gap: 0.75rem; margin: 0; white-space: nowrap; }
.about { min-width: 9rem; white-space: normal; overflow-wrap: anywhere; }
b { display: block; }

@media print {
  .unknown-streets { display: none; }
}
