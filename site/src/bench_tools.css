.toolbar { --gap: .4rem; flex-wrap: nowrap; padding-inline: 2% }
select { width: auto; min-width: 0 }
.tighten { flex-wrap: nowrap; min-height: 3rem; padding-inline: 2% }
.tighten button { flex: none }
.tighten p { margin: 0 }
.selected { min-height: 2.75rem }
.picked { flex-basis: 100% }
.percent { flex: 1 }
