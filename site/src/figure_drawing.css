.figure { display: block; width: 100% }
.stick { stroke: var(--tone); stroke-width: var(--stick-width, 1.3); stroke-linecap: round }
.stick.marked { stroke: var(--limit); stroke-width: 2.2 }
.tip { fill: var(--tone) }
.joint { fill: var(--foreground) }
text { text-anchor: middle; dominant-baseline: central; pointer-events: none; user-select: none }
.letter { fill: white; font-size: 4px; font-weight: 700 }

.length {
  fill: var(--foreground);
  font-size: var(--length-size, 3.7px);
  stroke: var(--card);
  stroke-width: .75em;
  stroke-linejoin: round;
  paint-order: stroke;
}

.tip-name { display: inline-flex; align-items: center; gap: .4em; overflow-wrap: anywhere }

.disc {
  display: inline-grid;
  flex: none;
  place-items: center;
  width: 1.25rem;
  height: 1.25rem;
  border-radius: 50%;
  background: var(--tone);
  color: white;
  font-size: .72rem;
  font-weight: 700;
  line-height: 1;
  print-color-adjust: exact;
}
