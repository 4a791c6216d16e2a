.challenges {
  display: grid;
  grid-template-columns: repeat(auto-fill, minmax(min(19rem, 100%), 1fr));
  gap: 1.5rem;
  padding: 0;
  list-style: none;
}

.card { position: relative; display: flex; flex-direction: column; gap: .25rem; overflow-wrap: anywhere }
.card:hover { border-color: var(--primary) }
.card h2 { font-size: 1.35rem }
.card h2 a { color: inherit; text-decoration: none }

/* This makes the whole card the link. */
.card h2 a::after { content: ""; position: absolute; inset: 0 }

.pictures { --stick-width: 2.2; display: grid; grid-template-columns: 1fr 1fr; gap: 1rem; margin-bottom: .75rem }

.card > h2, .card > p { margin: 0 }
.card > .muted { margin-bottom: .5rem }

.card > .lead {
  display: flex;
  align-items: center;
  justify-content: space-between;
  gap: .5rem;
  margin-top: auto;
  padding-top: .75rem;
  border-top: 1px dashed var(--border);
}
