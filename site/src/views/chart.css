.chart { margin: 0; padding: 0 0.9rem 1.6rem 2.2rem }
.economy { --line: var(--chart-1) }
.cost { --line: light-dark(#5b5bd6, #a5a8ff) }

.title { margin: 0 0 1.4rem -2.2rem; color: var(--line); font-weight: 600 }

svg { display: block; width: 100%; height: 11rem; overflow: visible; cursor: crosshair }
.cost svg { height: 6.5rem }

text { fill: var(--muted-foreground); font-size: 0.75rem; user-select: none }
.value-tick { text-anchor: end }
.date-tick { text-anchor: middle }

.reading {
  fill: var(--foreground);
  stroke: var(--card);
  stroke-width: 4;
  paint-order: stroke;
  font-size: 0.85rem;
  font-weight: 700;
  text-anchor: middle;
}

.rule { stroke: var(--border) }
.cursor { stroke: var(--input) }
.gap { fill: var(--destructive); opacity: 0.18 }

.past line { stroke: var(--input); stroke-width: 2; stroke-dasharray: 4 4 }
.now line { stroke: var(--line); stroke-width: 2.5; stroke-linecap: round }
.now line.doubtful { stroke: var(--warning-mark); stroke-width: 1.5; stroke-dasharray: 1 5 }

circle { fill: var(--line) }
circle.doubtful { fill: var(--card); stroke: var(--warning-mark); stroke-width: 2.5 }
