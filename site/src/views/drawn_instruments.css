.edge-line { stroke: #b3362a; stroke-width: 9; stroke-dasharray: 70 60; opacity: 0.7 }
.rule { fill: #7fa7b547; stroke: #34566a; stroke-width: 12 }
.graduations { stroke: #34566a; stroke-width: 70; stroke-dasharray: 8 92 }
.brass { fill: var(--brass); stroke: #674815; stroke-width: 14; stroke-linejoin: round }
.brass-link { stroke: var(--brass); stroke-width: 105; stroke-linecap: round }
.rivet { fill: #674815 }
.steel { fill: #ccd3d8; stroke: #3d474f; stroke-width: 12; stroke-linejoin: round }
.ring { fill: transparent; stroke: #b3362a; stroke-width: 24 }
.lead .ring { stroke: #1f63a8 }
.collar { fill: #2f7ac6; stroke: #143c66; stroke-width: 12 }
.pencil path { stroke: #4a2118; stroke-width: 8; stroke-linejoin: round }
text { font: bold 170px var(--font-sans); text-anchor: middle; dominant-baseline: central; fill: #2a1d07 }
.span-readout rect { fill: #12303fe6 }
.span-readout text { fill: white; font-size: 160px }

/* This gives a finger more to aim at, and still leaves it the needle. */
@media (pointer: coarse) {
  .collar-reach { stroke: transparent; stroke-width: 260 }
}
