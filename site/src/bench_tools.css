.toolbar { --gap: .4rem; flex-wrap: nowrap; padding-inline: 2% }
select { width: auto; min-width: 0 }
.selected { min-height: 2.75rem }
.selected strong { flex: 1 1 8rem }
.percent { width: 9.5rem }

@media (max-width: 34rem) {
  .selected strong { flex-basis: 100% }
  .percent { flex: 1 }
}
