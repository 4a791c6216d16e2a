.toolbar { --gap: .4rem; flex-wrap: nowrap; padding-inline: 2% }
select { width: auto; min-width: 0 }
.selected { min-height: 2.75rem }
.picked { flex-basis: 100% }
.percent { flex: 1 }
