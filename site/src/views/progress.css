.totals { display: flex; gap: 2rem; margin: 0 }
.totals div { display: flex; flex-direction: column-reverse }
dt { margin: 0; font-size: 0.8rem; font-weight: 400; color: var(--muted-foreground) }
dd { margin: 0; font: 600 1.8rem / 1.15 var(--font-heading); font-variant-numeric: lining-nums }

.progress { display: flex; flex-wrap: wrap; gap: 1.5rem 3rem }
.progress > :first-child { flex: 3 1 28rem }
.progress > :last-child { flex: 1 1 19rem }

svg { width: 100% }
line { stroke: var(--plain); stroke-dasharray: 2 4 }
text { font-size: 12px; text-anchor: end; dominant-baseline: central; fill: var(--muted-foreground) }
polyline { fill: none; stroke: var(--ink); stroke-width: 1.5; stroke-linejoin: round }
circle { fill: var(--ink) }
