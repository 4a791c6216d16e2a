.spread { display: grid; grid-template-columns: 18rem minmax(0, 1fr); gap: 2rem; align-items: start }
.heading { justify-content: space-between }
.key { columns: 2; padding: 0; list-style: none; font-size: .85rem }
.key li { padding-block: .15rem; break-inside: avoid }
aside .card { padding: .75rem }
.empty > :global(svg) { width: 11rem; height: auto }

.plates {
  display: grid;
  grid-template-columns: repeat(auto-fill, minmax(min(15.5rem, 100%), 1fr));
  gap: 1px;
  padding: 1px;
  list-style: none;
}

@media screen and (max-width: 52rem) {
  .spread { grid-template-columns: minmax(0, 1fr) }
  .actions > .ghost { order: 1 }
  aside .card { width: 16rem; margin-inline: auto }
}
