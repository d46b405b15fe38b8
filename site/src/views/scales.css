.graticule { stroke: var(--ink); stroke-width: 6; opacity: 0.3 }
.border { font-size: 155px }
.margin { fill: var(--paper); fill-rule: evenodd }
.ruled { fill: none; stroke: var(--ink); stroke-width: 9 }
.heavy { stroke-width: 26 }
.bars { stroke: var(--ink); stroke-width: 50 }
.rose { fill: var(--magenta); font-size: 135px }
.rose path, .rose circle { fill: none; stroke: var(--magenta); stroke-width: 7 }
.rose .barb { fill: var(--magenta) }
.variation { font-size: 160px; font-style: italic }
