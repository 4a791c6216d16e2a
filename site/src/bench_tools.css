.toolbar { --gap: .4rem; flex-wrap: nowrap; padding-inline: 2% }
select { width: auto; min-width: 0 }
.selected { min-height: 2.75rem }
.selected strong { flex: 1 }
.percent { width: 9.5rem }
