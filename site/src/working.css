.working { --length-size: 4.6px; display: grid; grid-template-columns: 1fr 1fr; gap: 1rem; align-items: start }
.working > :global(svg) { margin: 0 }
.working h2 { color: var(--limit); font-size: 1.2rem }
.pair { display: grid; gap: .25rem; margin-block: .5rem .75rem; font-weight: 600 }
.sum { margin-block: 0 .5rem; font-variant-numeric: tabular-nums }
.sum > div { display: flex; justify-content: space-between; gap: .5rem; padding-block: .1rem }
.sum > div:last-child { border-top: 1px solid var(--foreground); font-weight: 600 }
.sum dt { color: var(--muted-foreground); font-weight: 400 }
.sum dd { margin: 0 }
.tight-pairs { columns: 21rem; column-gap: 3rem; padding-inline-start: 2.25rem }
.tight-pairs li { break-inside: avoid; padding-block: .1rem }
.tight-pairs :global(.tip-name) { align-items: baseline }
