.board { display: grid; grid-template-columns: minmax(0, 1fr); gap: 1rem; max-width: 84rem; padding-top: 1.25rem }
.board > :global(*) { margin: 0 }
h1 { font-size: clamp(1.5rem, 3vw, 2.25rem); overflow-wrap: anywhere }
.empty { padding-top: 16vh }
.still-ditch { width: 4.5rem; height: 4.5rem; color: var(--water); filter: drop-shadow(0 0 1rem var(--water)) }
.reading { display: flex; flex-wrap: wrap; align-items: baseline; gap: 0 0.5rem }
.reading strong { color: var(--water); font-size: 1.35rem }
.tallies { display: grid; gap: 1rem }
.turns { display: grid; grid-template-columns: repeat(auto-fit, minmax(min(19rem, 100%), 1fr)); gap: 1rem; align-content: start }

/* On a wide screen the cards stand beside the standings, and elsewhere they come first. */
@media (width >= 68rem) {
  .board { grid-template-columns: minmax(0, 1fr) 23rem; grid-auto-flow: dense; align-items: start }
  .board > :global(*) { grid-column: 1 / -1 }
  .board > .turns { grid-column: 2 }
  .board > .tallies { grid-column: 1 }
  .board > .turns:empty { display: none }
  .board > .turns:empty + .tallies { grid-column: 1 / -1 }
  .reading { display: grid; justify-items: end }
}
