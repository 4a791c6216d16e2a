.plate-drawing { display: block; width: 100% }
.sheet { overflow: hidden }
.paper { fill: var(--paper) }
.edge { fill: none; stroke: var(--foreground); stroke-width: 1.25px }
.crease { fill: none; stroke: var(--muted-foreground); stroke-width: .75px; stroke-dasharray: 5 4 }
.river { fill: color-mix(in oklab, var(--tone) 16%, var(--paper)) }
.flap { fill: color-mix(in oklab, var(--tone) 36%, var(--paper)); stroke: var(--tone); stroke-width: 1px }
.limit { stroke: var(--limit); stroke-width: var(--limit-width, 2.5px); stroke-linecap: round }
.clearing { stroke: var(--paper); stroke-width: 3px }
.tight { stroke: var(--foreground); stroke-width: 1.5px; stroke-dasharray: 6 4 }
.edge, .crease, .flap, .limit, .clearing, .tight { vector-effect: non-scaling-stroke }
.tip { fill: var(--tone) }

.letter {
  fill: white;
  font-size: 3.5px;
  font-weight: 700;
  text-anchor: middle;
  dominant-baseline: central;
  pointer-events: none;
  user-select: none;
}
