/* The tree and its surroundings. In dark mode it's dusk. */
.picture {
  --bark: light-dark(#6b4a2f, #9a7352);
  --fruit: #c5d9a0;
}

.orchard { background: linear-gradient(light-dark(#d5ebe9, #141f33), light-dark(#fdf3d8, #3a3550) 72%); }
.far-hills { fill: light-dark(#e3e8bf, #30394a); }
.near-hills { fill: light-dark(#cddfa3, #2a3d3b); }
.lawn { fill: light-dark(#a5c676, #294630); }

.ruler-rail { position: absolute; top: 0; left: 0; display: flex; justify-content: end; pointer-events: none; }
.ruler { position: sticky; right: 0; color: light-dark(#55634f, #b3bcc9); }
.ruler rect { fill: var(--sheet); opacity: 0.85; }
.ruler path { stroke: currentColor; }
.ruler text { fill: currentColor; font-size: 11px; text-anchor: end; dominant-baseline: central; }

.trunk, .limb { fill: var(--bark); }
.bough { fill: none; stroke: var(--bark); }
.grain { fill: none; stroke: #0003; stroke-width: 2; stroke-linecap: round; }
.limb.rope { fill: #dcc594; stroke: #8d7040; stroke-width: 1.5; stroke-dasharray: 3 3; }

.shade-0 { fill: light-dark(#4a7c40, #2c5535); }
.shade-1 { fill: light-dark(#659a4b, #3b6b3f); }
.shade-2 { fill: light-dark(#86b559, #4e8249); }
.leaves.shade-0 { fill: light-dark(#578c46, #5c9455); }

.member .skin { fill: var(--fruit); stroke: color-mix(in srgb, var(--fruit) 68%, #3a2008); stroke-width: 1.5; vector-effect: non-scaling-stroke; }
.member, .spine { cursor: pointer; }
.member:hover, .spine:hover { filter: brightness(1.08); }
.member.joining { --fruit: #ffd54a; }
.member .shine { fill: none; stroke: #fff9; stroke-width: 6; stroke-linecap: round; }
.member text { fill: var(--ink); font-weight: 700; text-anchor: middle; dominant-baseline: central; }

.wicker-shadow { fill: #8f6230; }
.wicker-strand { fill: light-dark(#e0b46f, #bd9458); stroke: #a9783c; stroke-width: 0.6; }
.basket-body { stroke: #7d5428; stroke-width: 1.5; }
.basket-rim { fill: var(--fruit); stroke: color-mix(in srgb, var(--fruit) 60%, #3a2008); stroke-width: 1.5; }
.basket-shadow { fill: #1c2d0c33; }

.falling { translate: 0 var(--drop); }

@media (prefers-reduced-motion: no-preference) {
  .falling { animation: fall 0.6s; }
  .basket { animation: catch 0.6s; transform-box: fill-box; transform-origin: bottom; }
}

@keyframes fall {
  0% { translate: 0 0; animation-timing-function: ease-in; }
  50% { translate: 0 var(--drop); animation-timing-function: ease-out; }
  72% { translate: 0 calc(var(--drop) - 8px); animation-timing-function: ease-in; }
}

@keyframes catch {
  45%, 85% { scale: 1; }
  58% { scale: 1.02 0.9; }
}
