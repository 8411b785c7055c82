.diagram { border: 1px solid var(--border); border-radius: var(--radius); overflow: hidden }
svg {
  display: block;
  width: 100%;
  min-height: 18rem;
  max-height: 70vh;
  padding-bottom: 2.25rem;  /* This keeps the zoom buttons off the last row. */
  background: var(--muted);
  user-select: none;
}
text { fill: var(--foreground); font-size: 13px }

.pipe { fill: none; stroke: var(--water); stroke-linejoin: round }
.pipe.still { stroke: var(--muted-foreground); stroke-dasharray: 4 4 }

.place { --edge: var(--water); --inside: var(--card) }
.place rect { fill: var(--inside); stroke: var(--edge); stroke-width: 1.5; transition: fill 0.2s }
.place text { text-anchor: middle }
.place .name { font-weight: 600 }
.place .caption { font-size: 11px; opacity: 0.75 }
.reservoir { --edge: var(--primary); --inside: var(--primary) }
.reservoir text { fill: var(--primary-foreground) }
.junction .name { font-weight: 400 }
.cut-off { --edge: var(--dry); --inside: var(--dry-soft) }
.overlap { --edge: var(--overlap); --inside: var(--overlap-soft) }
.dry-anyway { --edge: var(--muted-foreground); --inside: var(--border) }
.cut-off rect, .overlap rect { stroke-width: 3 }
.overlap rect, .dry-anyway rect { stroke-dasharray: 7 3 }

.valve { --edge: var(--water); --inside: var(--card); --symbol: var(--primary-text) }
.valve circle { fill: var(--inside); stroke: var(--edge); stroke-width: 1.5 }
.valve path { fill: var(--symbol) }
.valve .room { fill: transparent }
.valve text { font-size: 12px; font-weight: 500 }
.shut { --edge: var(--dry); --inside: var(--dry); --symbol: var(--background) }
.shut-elsewhere { --edge: var(--foreground); --inside: var(--foreground); --symbol: var(--background) }

g[role] { cursor: pointer; outline: none }
g[role]:is(:hover, :focus-visible, [aria-pressed=true]) :is(rect, circle) { stroke: var(--foreground); stroke-width: 3 }

.legend { display: flex; flex-wrap: wrap; gap: 0.25rem 1rem; margin: 0; padding: 0; list-style: none }
.legend li { display: flex; align-items: center; gap: 0.375rem; margin: 0; font-size: 0.8rem }
.legend li::before {
  content: "";
  width: 0.875rem;
  height: 0.875rem;
  border: 2px solid var(--edge);
  border-radius: 3px;
  background: var(--inside);
}
.legend .round::before { border-radius: 50% }
.legend :is(.overlap, .dry-anyway)::before { border-style: dashed }
