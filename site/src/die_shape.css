svg { display: block; width: 100%; height: auto; overflow: visible; filter: drop-shadow(0 2px 1px #0004) }
path { stroke-linejoin: round }
.solid { fill: var(--die); stroke: color-mix(in srgb, var(--die), black 35%); stroke-width: 2 }
.facets { fill: none; stroke: #fff5 }
text { fill: var(--die-ink); font: 700 var(--die-text, 14px) var(--font-sans); text-anchor: middle }
