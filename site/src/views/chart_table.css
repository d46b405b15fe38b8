.chart-frame { position: relative; min-height: 0 }
.chart { user-select: none; -webkit-user-select: none; touch-action: none; overflow: hidden }
.goal, .sighted { fill: #ff9d2e26; stroke: #e07b12; stroke-width: 18 }
.start circle { fill: #fff9; stroke: var(--ink); stroke-width: 24 }
.start text { font: bold 200px var(--font-chart); fill: var(--ink); text-anchor: middle; paint-order: stroke; stroke: white; stroke-width: 50 }

@media (max-width: 860px) {
  .chart-frame { height: min(90vw, 80dvh) }
}
