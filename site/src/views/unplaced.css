.unplaced { display: grid; grid-template-columns: repeat(auto-fill, minmax(17rem, 1fr)); gap: 0.6rem 1rem; margin: 0; padding: 0; list-style: none; }
li { margin: 0; break-inside: avoid; overflow-wrap: anywhere; }
b { display: block; }
