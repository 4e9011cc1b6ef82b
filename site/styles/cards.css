/* The baskets' cards. The tags share their marks, and the way that they appear. */
.higher::before { content: "▲" / ""; color: var(--liked); }
.lower::before { content: "▼" / ""; color: var(--disliked); }
.higher::before, .lower::before { margin-right: 0.5em; font-size: 0.75em; }
.favorite::before { content: "♥\FE0E" / ""; margin-right: 0.25em; color: var(--loved); font-size: 1.2em; line-height: 0; }

.cards {
  display: grid;
  grid-template-columns: repeat(auto-fit, minmax(230px, 1fr));
  gap: 12px;
  align-items: start;
  min-height: 25rem;
}

.crop-card {
  display: grid;
  grid-template-columns: minmax(0, 1fr);
  gap: 12px;
  align-content: start;
  padding: 12px 14px 14px;
  border-top: 6px solid var(--fruit);
  border-radius: 10px;
  background: var(--sheet);
  box-shadow: 0 1px 3px #3b2a1233;
  overflow-wrap: anywhere;
}

.crop-card header { display: flex; gap: 8px; align-items: baseline; justify-content: space-between; }
.crop-card h3 { font-size: 1.2rem; }
.crop-card ul { margin: 0; padding: 0; list-style: none; }
.crop-card li { margin: 0; }
.crop-card small { color: var(--muted-foreground); }
.crop-card header small { flex: none; }

.names { display: flex; flex-wrap: wrap; gap: 5px; }
.chip { padding: 2px 10px; border-radius: 13px; background: var(--fruit); color: var(--ink); font-weight: 600; }
button.chip:hover { filter: brightness(1.08); text-decoration: underline; }

.best h4, .traits h4 { color: var(--muted-foreground); font: 600 0.75rem var(--font-sans); }
.best div { margin-top: 6px; line-height: 1.25; }
.traits li { max-width: 22rem; display: grid; grid-template-columns: minmax(0, 1fr) 72px; gap: 0 6px; align-items: center; margin-top: 6px; line-height: 1.25; }
.best b, .traits b { font: 600 1rem/1.2 var(--font-heading); }
.traits small { grid-column: 1 / -1; }
.traits .scale { stroke: var(--border); stroke-width: 2; stroke-linecap: round; }
.traits .span { stroke: var(--fruit); stroke-width: 3; }
.traits .here { fill: var(--fruit); stroke: color-mix(in srgb, var(--fruit) 60%, #3a2008); }
.traits .elsewhere { fill: var(--sheet); stroke: var(--muted-foreground); stroke-width: 1.5; }

@media (prefers-reduced-motion: no-preference) {
  .crop-card { animation: appear 0.4s; }
}

@keyframes appear { from { opacity: 0; } }
