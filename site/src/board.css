.board { --limit-width: 4px; display: block; width: 100%; touch-action: none; user-select: none; outline: none }
.board :global(.flap), .handle { cursor: grab }
.board:active :global(.flap), .board:active .handle { cursor: grabbing }
.handle { outline: none }
.held { fill: none; stroke: var(--foreground); stroke-width: .7 }
.held:not(.pinned) { stroke-width: .5; stroke-dasharray: 1.1 }
.handle:has(.held), .board:active .handle:has(.held) { cursor: pointer }
.ring { fill: transparent; stroke-width: .6 }
.limiting .ring { fill: var(--paper); stroke: var(--limit) }
[aria-pressed=true] .ring { fill: var(--foreground) }
.grid, .mirror { fill: none; stroke: var(--foreground); pointer-events: none }
.grid { stroke-width: .1; opacity: .35 }
.mirror { stroke-width: .2; stroke-dasharray: 2.5 .8 .4 .8 }
