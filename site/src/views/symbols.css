text { font-size: 175px; paint-order: stroke; stroke: #fbf6e4b0; stroke-width: 40 }
.place circle { fill: white; stroke: var(--ink); stroke-width: 16 }
.place:not(.buoy) text { font-weight: bold }
.buoy .picture { fill: #c5362c; stroke: var(--ink); stroke-width: 9 }
.flare { fill: var(--magenta); opacity: 0.7 }

/* On a chart, upright letters name what's ashore, and sloping ones what's in the water. */
.buoy text, .hazard text { font-style: italic }
.hazard text { font-size: 155px }
.danger-line { fill: #94cbe2; stroke: var(--ink); stroke-width: 22; stroke-dasharray: 0 48; stroke-linecap: round }
.sign { stroke: var(--ink); stroke-width: 16 }
