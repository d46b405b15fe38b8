path { stroke-linecap: round; stroke-linejoin: round }
.arrow { fill: none; stroke: #2b7fae; stroke-width: 16; opacity: 0.38 }
.wake-edge { fill: none; stroke: white; stroke-width: 85; opacity: 0.8 }
.wake { fill: none; stroke: #d23b24; stroke-width: 42 }
.passed .wake { stroke: #17854a }
.lubber-line { stroke: var(--ink); stroke-width: 18; stroke-dasharray: 5 55 }
.hull { fill: white; stroke: var(--ink); stroke-width: 22 }
.deck { fill: #c89550; stroke: #674815; stroke-width: 10 }
.strike circle { fill: #d23b2440; stroke: #d23b24; stroke-width: 26 }
.ripple { opacity: 0 }
.crossing path { fill: #ffd21f70; stroke: var(--ink); stroke-width: 30 }
.crossing circle { fill: var(--ink); stroke: white; stroke-width: 16 }

@media (prefers-reduced-motion: no-preference) {
  .ripple { animation: ripple 1s ease-out 3 }
}

@keyframes ripple {
  from { opacity: 1 }
  to { transform: scale(2.6) }
}
