.answer { display: grid; gap: 10px; padding: 14px; border: 1px solid var(--border); border-radius: 8px; background: var(--card) }
.answer > button { width: 100% }
.figures { display: grid; grid-template-columns: repeat(2, minmax(0, 1fr)); gap: 10px }
.input { display: flex; align-items: baseline; gap: 0; font-weight: normal; padding-inline: 8px; white-space: nowrap }
input { width: 100%; min-width: 0; padding-inline: 2px; font-size: 16px; font-weight: 600; text-align: end }
.leg { display: flex; justify-content: space-between; padding-top: 8px; border-top: 1px solid var(--border) }
small { color: var(--muted-foreground) }
