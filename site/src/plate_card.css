/* The outlines of neighboring plates overlap, and make the rules of a manual's page. */
.plate {
  display: flex;
  flex-direction: column;
  gap: .5rem;
  padding: 1.1rem;
  background: var(--card);
  outline: 1px solid var(--border);
  overflow-wrap: anywhere;
  break-inside: avoid;
}

header { display: flex; align-items: center; gap: .7rem }
header > div { flex: 1; line-height: 1.3 }
h3 { margin: 0; font-size: 1.2rem; font-variant-caps: small-caps; letter-spacing: .04em }
h3 a { color: inherit; text-decoration: none }
h3 a:hover { text-decoration: underline }

.place {
  display: grid;
  flex: none;
  place-items: center;
  min-width: 2.7rem;
  height: 2.7rem;
  border: 1.5px solid var(--foreground);
  border-radius: 2rem;
  font: 700 1.05rem var(--font-heading);
}

.place.first { background: var(--foreground); color: var(--card) }
dl { display: flex; justify-content: space-between; margin: 0 4.5% }
dl > div:last-child { text-align: end }
dt { color: var(--muted-foreground); font-size: .8rem }
dd { margin: 0; font-size: 1.3rem; line-height: 1.2 }
.legend { display: grid; gap: .2rem; margin: 0 4.5% }
p { margin: 0 }
