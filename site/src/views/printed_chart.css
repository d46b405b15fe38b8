.printed { font-family: var(--font-chart); fill: var(--ink); text-anchor: middle; stroke-linejoin: round }
.deep { fill: #fbfaf3 }
.shallows { stroke: #6d9db4; stroke-width: 7 }
.shallows-0 { fill: #edf4f2 }
.shallows-1 { fill: #d6eaef }
.shallows-2 { fill: #b6dcea }
.foreshore { fill: #b3c994; stroke: #5b7450; stroke-width: 9 }
.patch-ring { fill: none; stroke: #3f7a2a; stroke-width: 26 }
.coast { fill: #f3e0a4; stroke: var(--ink); stroke-width: 15 }
.hill { fill: #b8863b1c; stroke: #a47f3d80; stroke-width: 7 }
.soundings { font-size: 135px; font-style: italic; fill: #647b88 }
.title path { stroke: var(--ink); stroke-width: 10 }
.series { font-size: 125px; letter-spacing: 28px }
.waters { font-size: 310px }
.small-print { font-size: 135px; font-style: italic }
