.chart { display: block; width: 100%; height: auto; border-radius: var(--radius); background: var(--sea) }
path { fill: none; stroke: var(--leg); stroke-linecap: round }
circle { fill: var(--background); stroke: var(--foreground) }
text { fill: var(--foreground); stroke: var(--sea); stroke-linejoin: round; paint-order: stroke; font-weight: 600; text-anchor: middle; dominant-baseline: central }
@media screen and (prefers-color-scheme: dark) { image { opacity: 0.2 } }
