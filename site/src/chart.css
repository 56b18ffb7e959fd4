.chart { margin: .75rem 0; padding-inline-start: 1.5rem; break-inside: avoid; print-color-adjust: exact }
h3 { margin: .9rem 0 .4rem; font: 600 .85rem var(--font-sans) }
h3 small { font-weight: 400; color: var(--muted-foreground) }

svg { display: block; width: 100%; overflow: visible }
.speed { height: 10rem }
.weather { height: 3.25rem }
.dates { height: 1.25rem }

text { fill: var(--muted-foreground); font-size: .75rem }
.band { fill: var(--success-soft); shape-rendering: crispEdges }
.tick { stroke: var(--border) }
.limit { stroke: var(--foreground); stroke-dasharray: 5 4 }
.average { stroke: var(--success-mark); stroke-width: 2 }
.bar { fill: var(--chart-1); opacity: .55 }
.bar.over { fill: var(--warning-mark); opacity: 1 }
circle { fill: var(--background); stroke: var(--input); stroke-width: 2 }
circle.counts { fill: var(--success); stroke: var(--background); stroke-width: 1 }
.dense circle { r: 2.5px; stroke-width: 1 }

figcaption { display: flex; flex-wrap: wrap; gap: .25rem 1.25rem; font-size: .8rem; color: var(--muted-foreground) }
.key { display: inline-flex; align-items: center; gap: .4rem }
.key::before { content: ""; width: 1.25rem }
.band-key::before { height: .8rem; background: var(--success-soft); outline: 1px solid var(--border) }
.limit-key::before { border-top: 1px dashed var(--foreground) }
.average-key::before { border-top: 2px solid var(--success-mark) }

@media (min-width: 44rem) {
  .chart:not(.wordy) figcaption { justify-content: end; margin-bottom: -2rem }
}
