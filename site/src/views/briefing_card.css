.facts { display: block; margin: 0; border-top: 1px solid var(--border) }
.facts div { display: flex; align-items: baseline; justify-content: space-between; gap: 12px; padding: 6px 0; border-bottom: 1px solid var(--border) }
dt { color: var(--muted-foreground); font-weight: normal }
dd { margin: 0; font-weight: 600; font-variant-numeric: tabular-nums; text-align: end }
.steps { display: grid; gap: 6px; margin: 8px 0 0; padding-inline-start: 20px }
.steps li::marker { color: var(--muted-foreground); font-weight: bold }
