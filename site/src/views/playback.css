input { flex: 1; width: auto; max-width: 380px; accent-color: var(--brass) }
.clock { width: 4.5em; font-weight: 600; font-variant-numeric: tabular-nums; text-align: end }
