.unplaced p { margin: 0 0 .5rem }
.unplaced ul { gap: .3rem 1rem; margin: 0; padding: 0; list-style: none; font-size: .85rem }
