.canvas {
  --stick-width: 1;
  --length-size: 2.8px;
  display: block;
  width: 100%;
  background: radial-gradient(var(--border) 1px, transparent 1.5px) center / 5% 5%, var(--card);
  outline: 1px solid var(--border);
  touch-action: none;
  user-select: none;
}

.handle { fill: transparent; stroke-width: .5; outline: none; cursor: pointer }
.handle:hover { stroke: var(--muted-foreground) }
.handle[aria-pressed=true] { stroke: var(--limit) }
