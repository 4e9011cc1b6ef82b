/* The table turned around. */
.loom {
  --linen: light-dark(#f4ecd7, #262a28);
  background: var(--linen);
}

.loom .cloth { will-change: transform; }
.loom .trees { position: absolute; top: 0; left: 0; pointer-events: none; will-change: transform; }
.loom .member, .spine { pointer-events: auto; }

.tone-0 { --dye: #b4532f; }
.tone-1 { --dye: #e0a47c; }
.tone-2 { --dye: #e6dbb9; }
.tone-3 { --dye: #86b5ae; }
.tone-4 { --dye: #23686e; }

.warp { stroke: var(--fruit); stroke-width: 4; stroke-linecap: round; }
.weft { stroke: light-dark(#c4b48e, #6d6a58); stroke-width: 3; stroke-linecap: round; }
.slit { stroke: var(--linen); stroke-width: 6; }
.loom stop { stop-color: var(--dye); }
.loom stop.dipped { stop-color: color-mix(in srgb, var(--dye) 76%, #2b2015); }
.bare { fill: transparent; }
.cell:hover rect { stroke: var(--foreground); stroke-width: 2; }
.cell text, .spine text { fill: var(--ink); text-anchor: middle; dominant-baseline: central; }
.cell text { font-size: 12px; font-weight: 600; }
.cell text.long { font-size: 9px; }
.tone-0 + text, .tone-4 + text { fill: white; }

.spine.joining { --fruit: #ffd54a; }
.spine rect { fill: var(--fruit); stroke: color-mix(in srgb, var(--fruit) 65%, #3a2008); }
.spine path { stroke: #3a200844; stroke-width: 1.5; }
/* `spine_letter` in fitting.stet is the width of a usual letter at this size. */
.spine text { font: 600 13.5px var(--font-heading); }

.legend { position: absolute; top: 0; left: 0; padding: 24px 24px 0; color: var(--muted-foreground); }
.legend p { margin: 0 0 10px; }
.dyes { display: flex; gap: 4px; align-items: center; font-weight: 600; }
.dyes i { flex: 0 1 30px; height: 16px; border: 1px solid #2b201533; border-radius: 4px; background: var(--dye); }

@media (prefers-reduced-motion: no-preference) {
  .loom { animation: turn 0.5s ease-out; }
  .sliding { animation: sort 1.3s 0.4s ease-in-out backwards; }
}

@keyframes turn { from { transform: perspective(1800px) rotateY(70deg) scale(0.9); opacity: 0; } }
@keyframes sort { from { translate: 0 var(--from); } }
