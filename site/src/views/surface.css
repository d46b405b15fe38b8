.chart-frame { position: relative; min-height: 0 }
.chart { user-select: none; -webkit-user-select: none; touch-action: none; overflow: hidden }
.dragging { cursor: grabbing }

@media (max-width: 860px) {
  .chart-frame { height: min(90vw, 80dvh) }
}
