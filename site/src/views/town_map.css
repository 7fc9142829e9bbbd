.town-map { margin: 0; padding: 0; overflow: hidden; }
.frame { height: clamp(18rem, 70vw, 36rem); }
svg { display: block; width: 100%; height: clamp(18rem, 70vw, 36rem); }

text { text-anchor: middle; dominant-baseline: central; pointer-events: none; }
.ground, .road { fill: none; stroke-width: 14; stroke-linecap: round; stroke-linejoin: round; }
.ground { stroke: light-dark(#e7e1d4, #3a3733); }
.road { stroke: var(--packet, #938d82); transition: stroke 0.3s; }
.buildings { fill: var(--packet, #938d82); opacity: 0.6; transition: fill 0.3s; }
.street-name { fill: var(--street-name, white); font-weight: 600; }

.barrier path { stroke: #26221e; stroke-width: 6.5; stroke-linecap: square; }
.barrier .stripes { stroke: #ffd23f; stroke-width: 4; stroke-linecap: butt; stroke-dasharray: 4.6; }

.marker circle { fill: var(--packet); stroke: white; stroke-width: 2.2; }
.marker text { fill: white; font-size: 12px; font-weight: 700; }
.marker.crowded text { font-size: 9px; }

figcaption { display: flex; flex-wrap: wrap; gap: 0.2rem 1.2rem; margin: 0; padding: 0.5rem 1rem; border-top: 1px solid var(--border); font-size: 0.8rem; }
.key::before { content: ""; display: inline-block; width: 0.5rem; height: 0.5rem; margin-right: 0.4rem; background: #938d82; }
.key.apartments::before { width: 1.3rem; }
.key.bar::before { width: 1.5rem; border: 1px solid #26221e; background: repeating-linear-gradient(90deg, #ffd23f 0 4px, #26221e 4px 9px); }

.route { fill: none; stroke: var(--packet, var(--foreground)); stroke-width: 1.6; stroke-linejoin: round; pointer-events: none; }
.arrows { fill: var(--packet, var(--foreground)); pointer-events: none; }

.packet-map { --street-name: var(--foreground); height: 18rem; border: 1px solid var(--border); border-radius: var(--radius); }
.nearby { fill: none; stroke: #f4f1ea; stroke-width: 12; stroke-linecap: round; }
.leg-marker circle { fill: var(--card); stroke: var(--foreground); stroke-width: 0.8; }
.leg-marker text { fill: var(--foreground); font-size: 8px; font-weight: 700; }
.leg-marker.first circle { fill: var(--foreground); }
.leg-marker.first text { fill: var(--card); }

.block { cursor: pointer; outline: none; transition: opacity 0.2s; }
.faded { opacity: 0.4; }
.halo { fill: none; stroke: transparent; stroke-width: 44; }
.block:hover .halo, .block[aria-pressed=true] .halo { stroke: light-dark(#ffe9a3, #5a4a1c); }
.block:focus-visible { opacity: 1; outline: 1.5px solid var(--foreground); }
