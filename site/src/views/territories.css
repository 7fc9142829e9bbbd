.totals { display: flex; flex: 1 1 auto; flex-wrap: wrap; gap: 0.5rem 2rem; margin: 0; }
dt { color: var(--muted-foreground); font-size: 0.8rem; font-weight: 400; }
dd { margin: 0; font: 700 1.6rem / 1.2 var(--font-heading); }

.setting { display: flex; align-items: center; gap: 0.5rem; white-space: nowrap; }
.setting input { width: 4.5rem; }

.board { display: grid; grid-template-columns: minmax(0, 1fr) 23rem; align-items: start; gap: 1rem; }

@media (max-width: 60rem) {
  .board { grid-template-columns: minmax(0, 1fr); }
}
