/* The saw is drawn in the picture, and an invisible control lies over it. */
.saw { filter: drop-shadow(0 2px 2px #0004); }
.blade { fill: #c3ccd3; stroke: #66727c; stroke-linejoin: round; }
.gleam { stroke: #fffb; stroke-width: 3; stroke-linecap: round; }
.handle { fill: #c2452d; stroke: #7c2616; stroke-width: 1.5; }
.ferrule { fill: #58636c; }

.saw-track { position: absolute; cursor: ns-resize; outline: none; }

.saw-grip {
  position: absolute;
  inset: var(--at) 0 auto;
  display: grid;
  place-items: center;
  height: 48px;
  margin-top: -11px;
  cursor: grab;
  touch-action: none;
}

.saw-grip.held { cursor: grabbing; }

.saw-grip span {
  position: sticky;
  inset-inline: 8px;
  padding: 3px 14px;
  border-radius: 999px;
  background: #b53c25;
  box-shadow: 0 1px 3px #0006;
  color: white;
  font-size: 13px;
  font-weight: 700;
  white-space: nowrap;
}

/* In a tree that scrolls, it stops short of the ruler. */
.orchard .saw-grip span { right: 48px; }

.saw-track[aria-orientation=horizontal] { cursor: ew-resize; }
[aria-orientation=horizontal] .saw-grip { inset: 0 auto 0 var(--at); width: 48px; height: auto; margin: 0 0 0 -11px; }
[aria-orientation=horizontal] .saw-grip span { padding: 14px 3px; writing-mode: vertical-rl; }

.saw-track:focus-visible span { outline: 3px solid var(--foreground); outline-offset: 2px; }

@media (prefers-reduced-motion: no-preference) {
  .saw, .saw-grip { animation: appear 0.4s; }
  .saw:not(.held) { transition: translate 0.15s; }
  .saw-grip:not(.held) { transition: top 0.15s, left 0.15s; }
  .saw.held .stroke { animation: sawing 0.18s ease-in-out infinite alternate; }
  .beckoning { animation: beckon 1s ease-in-out 8 alternate; }
}

@keyframes sawing { from { translate: -7px; } to { translate: 7px; } }
@keyframes beckon { to { scale: 1.12; } }
