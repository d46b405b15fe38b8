/* Only the handles hear the pointer, so that a line never gets in the way of one. */
.overlay { pointer-events: none }
.mark { fill: none; stroke: #3f4348; stroke-width: 15; stroke-linecap: round; opacity: 0.85 }
.settled { fill: #1c9a5a30; stroke: #1c9a5a; stroke-width: 26 }
.goal, .sighted { fill: #ff9d2e26; stroke: #e07b12; stroke-width: 18 }
.start circle { fill: #fff9; stroke: var(--ink); stroke-width: 24 }
.start text { font: bold 200px var(--font-chart); fill: var(--ink); text-anchor: middle; paint-order: stroke; stroke: white; stroke-width: 50 }
