.booklet { width: min(820px, 100vw - 20px); max-width: none }
header { display: flex; align-items: center; justify-content: space-between }
h2 { font: 26px var(--font-chart) }
.booklet :global(td) { white-space: normal }
