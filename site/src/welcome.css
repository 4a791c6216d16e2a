.welcome { display: grid; gap: 2rem 4rem; align-items: center; max-width: 72rem; margin-inline: auto; padding: 2rem 1rem }
h1 { margin-bottom: .75rem; font-size: clamp(2rem, 5vw, 3.4rem) }
.caption { font-size: 1.25rem }
ol { display: grid; grid-template-columns: repeat(3, 1fr); gap: 4%; margin-top: 2rem; padding: 0; list-style: none }
li { counter-increment: step }
li p { margin: .5rem 4.5% 0 }
li p::before { content: counter(step) ". "; font: 700 1.25rem var(--font-heading) }

@media (min-width: 56rem) {
  .welcome { grid-template-columns: 1fr 22rem; min-height: 100dvh; padding-inline: 2rem }
}
