.inspector { min-height: 2.9rem; padding: 0.4rem 1rem; border-bottom: 1px solid var(--border); outline: none; }
.offers { --gap: 0.4rem; color: var(--muted-foreground); }
.packet-number { font-size: 0.65rem; }
