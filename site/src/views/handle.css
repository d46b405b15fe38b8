.handle, .raised-reach { cursor: grab; outline: none; pointer-events: visiblePainted }
.handle:hover { --brass: #f2c96d }
.handle:focus-visible { filter: drop-shadow(0 0 25px #0a6cff) drop-shadow(0 0 50px #0a6cff) }
.handle :global(.reach), .raised-reach { fill: transparent }

/* A finger needs more to aim at than a mouse does. */
@media (pointer: coarse) {
  .handle :global(.reach) { stroke: transparent; stroke-width: 380 }
}
