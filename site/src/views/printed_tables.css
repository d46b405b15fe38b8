.listing { display: grid; grid-template-columns: minmax(0, 1fr); gap: 3px }
h3 { margin: 0 }
small { color: var(--muted-foreground) }
.listing :global(th), .listing :global(td) { height: auto; padding: 1px 8px; font-variant-numeric: tabular-nums }
.listing :global(tr:has(mark)) { --row-background: light-dark(#f8ebc4, #4a3f20); font-weight: bold }
mark { padding: 0; background: none; color: inherit }
mark::after { content: " ◂" / "" }
