.route { fill: none; stroke: var(--plotted); stroke-width: 24; stroke-dasharray: 110 70 }
.pin path, rect { fill: var(--plotted); stroke: white; stroke-width: 20 }
text { font: bold 175px var(--font-sans); fill: white; text-anchor: middle; dominant-baseline: central }
.reach { fill: transparent }
