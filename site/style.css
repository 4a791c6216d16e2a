@import "stet/look";

/* Indigo ink on warm paper, as in a folding manual. */
@palette { color: #2f4b7c; gray: warm }

:root {
  --radius: 4px;
  --font-heading: "Iowan Old Style", "Palatino Linotype", Palatino, Georgia, "Liberation Serif", serif;
  --background: light-dark(#faf7f0, #181614);
  --paper: light-dark(#fffdf8, #2b2824);
  --limit: #d6341c;  /* Vermilion is kept for the limiting pair, and for what's selected. */
}

h1 { font-size: 2.1rem }
h2 { font-size: 1.4rem }
h2, h3 { font-family: var(--font-heading) }
h1, hgroup { overflow-wrap: anywhere }
.caption { font: italic 1.05rem/1.35 var(--font-heading); white-space: pre-line; overflow-wrap: anywhere }
.score { font-weight: 700; font-variant-numeric: tabular-nums }

.tone-0 { --tone: #35609f }
.tone-1 { --tone: #2f7d62 }
.tone-2 { --tone: #a06f12 }
.tone-3 { --tone: #7d55a5 }
.tone-4 { --tone: #1f7c8c }
.tone-5 { --tone: #6b7527 }

/* A large drawing, then a heading, then the details. The heading goes first on a phone. */
.desk { display: grid; grid-template-columns: minmax(0, 1fr); gap: 1rem 2.5rem; align-items: start }
.desk > hgroup { order: -1 }
.desk h1 a { color: inherit; text-decoration: none }
.desk h1 a:hover { text-decoration: underline }

@media screen and (min-width: 56rem) {
  .desk { grid-template: auto 1fr / minmax(0, 6fr) minmax(0, 5fr) }
  .desk > :first-child { grid-area: 1 / 1 / 3 }
}

@media print {
  .screen-only { display: none }
}

.account-link { display: flex; align-items: center; gap: .5rem; color: inherit; text-decoration: none }

.sign-in { width: 100%; max-width: 24rem; margin-inline: auto }
.signed-out { visibility: hidden }
.sign-in-again { width: 26rem; border: 0; background: none; box-shadow: none }
.sign-in-again[open] { display: grid; gap: 1rem }
.sign-in-again > .row { order: -1 }
.sign-in-again::backdrop { background: var(--background) }
fieldset[name=code] { display: contents }
