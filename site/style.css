@import "stet/look";

@palette { color: #1f5f55; gray: warm }

:root {
  --font-heading: "Iowan Old Style", Charter, "Bitstream Charter", Georgia, serif;
  --paper: light-dark(#f7f3ea, #1a1917);
  --page-margin: max(1rem, (100vw - 84rem) / 2);
}

@media screen {
  .print-refusal { display: none; }
  html, body { background: var(--paper); }
  main { padding: 1rem var(--page-margin) 3rem; }
}

h1, h2, h3, h4, p { margin: 0; }
main, [role=tabpanel] { display: grid; grid-template-columns: minmax(0, 1fr); gap: 1rem; }
[role=tabpanel] { margin: 0; padding: 0; }

.masthead {
  display: flex;
  flex-wrap: wrap;
  align-items: center;
  justify-content: space-between;
  gap: 0.5rem 2rem;
  padding: 0.7rem var(--page-margin);
  background: #173f39;
  color: #fdf9ef;
}

.masthead h1 { display: flex; align-items: center; gap: 0.5rem; font-size: 1.4rem; color: inherit; }
.masthead h1 svg { color: #f2c14e; }
.masthead [role=tablist] { gap: 0.25rem; border: 0; box-shadow: none; counter-reset: stage; }

.masthead [role=tab] {
  padding: 0.4rem 0.9rem;
  border: 0;
  border-radius: 2rem;
  box-shadow: none;
  color: #d5e5df;
}

.masthead [role=tab]::before { counter-increment: stage; content: counter(stage) / ""; opacity: 0.7; }
.masthead [role=tab][aria-selected=true] { background: #fdf9ef; color: #173f39; }

.example-notice {
  display: flex;
  flex-wrap: wrap;
  align-items: center;
  justify-content: space-between;
  gap: 0.5rem;
  padding: 0.5rem 0.9rem;
  border-radius: var(--radius);
  background: light-dark(#fbe9b7, #3b3218);
}

.stage-heading { display: flex; flex-wrap: wrap; align-items: end; gap: 0.6rem; }
.stage-heading hgroup { flex: 1 1 20rem; }
.stage-heading h2 { font-size: 1.6rem; }

.packet-number {
  display: inline-grid;
  flex: none;
  place-items: center;
  width: 2em;
  height: 2em;
  min-height: 0;
  padding: 0;
  border-radius: 50%;
  background: var(--packet);
  color: white;
  font-weight: 700;
  print-color-adjust: exact;
}

@media screen and (max-width: 40rem) {
  .masthead [role=tablist] { gap: 0; }
  .masthead [role=tab] { padding-inline: 0.6rem; }
  .masthead [role=tab]::before { content: none; }
}

.paper { font-size: 0.85rem; }
.paper > * + * { margin-top: 0.7rem; }
.paper h3 { font: 700 1.6rem / 1.2 var(--font-heading); }

@media screen {
  .paper {
    max-width: 52rem;
    margin: 0 auto 1.5rem;
    padding: clamp(1rem, 4vw, 2.5rem);
    background: white;
    color: var(--foreground);
    box-shadow: 0 1px 2px #0002, 0 6px 20px #0001;
  }
}

@page { margin: 12mm; }

@media print {
  html, body { background: white; }
  .masthead, .example-notice, .stage-heading, .list-warning { display: none; }
  main, [role=tabpanel] { display: block; }
  .unprintable [role=tabpanel] { display: none; }
  .paper + .paper { break-before: page; }
}
