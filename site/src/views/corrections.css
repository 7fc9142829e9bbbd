ul { display: grid; gap: 0.6rem; max-width: 32rem; margin: 0; padding: 0; list-style: none; }
li { display: flex; align-items: center; justify-content: space-between; gap: 0.75rem; margin: 0; }
button { flex: none; }
.about { overflow-wrap: anywhere; }
.idle { display: block; padding-left: 0.6rem; border-left: 3px solid var(--warning); font-size: 0.85rem; }

@media print {
  .corrections { display: none; }
}
