.standings { padding-bottom: 0.5rem }
header { display: flex; flex-wrap: wrap; align-items: baseline; justify-content: space-between; gap: 0 1rem }
header p { font-size: 0.85rem }
ol { margin: 0.75rem -0.75rem 0; padding: 0; list-style: none }

li {
  --tone: var(--still-water);
  position: relative;
  display: grid;
  grid-template: "rank farm progress percent turn" / 1.75rem minmax(9rem, 1fr) minmax(7rem, 1.3fr) 4.5rem 7.5rem;
  align-items: center;
  gap: 0.25rem 1rem;
  margin: 0;
  padding: 0.5rem 0.75rem;
  border-radius: 0.6rem;
  font-variant-numeric: tabular-nums;
}

li[data-status=running] { --tone: var(--water) }
li:is([data-status=called], [data-status=up_next]) { --tone: var(--called) }
li[data-status=standing_aside] { --tone: var(--input) }

li:is([data-status=running], [data-status=called], [data-status=up_next]) {
  background: color-mix(in oklab, var(--tone) 10%, transparent);
  & :is(.rank, .turn) { color: var(--tone); font-weight: 650 }
  & .meter > span { box-shadow: 0 0 0.75rem color-mix(in oklab, var(--tone) 65%, transparent) }
}

.rank { grid-area: rank; color: var(--muted-foreground); font-size: 1.15rem; text-align: center }
.farm { grid-area: farm; display: grid; min-width: 0; overflow-wrap: anywhere }
.farm a { color: inherit; text-decoration: none }
.farm a::after { content: ""; position: absolute; inset: 0; z-index: 1 }
li:hover { background: var(--muted) }
.farm .badge { margin-inline-start: 0.5rem }
.progress { grid-area: progress; display: grid; gap: 0.3rem; padding-top: 0.45rem }
.percent { grid-area: percent; font-size: 1.2rem; text-align: end }
.turn { grid-area: turn; color: var(--muted-foreground); font-size: 0.875rem; text-align: end }
small { color: var(--muted-foreground) }

.meter { position: relative }
.meter > span { background: var(--tone); border-radius: inherit }
.meter > i { position: absolute; inset-block: -3px; width: 2px; background: var(--foreground); opacity: 0.7 }

@media (width < 44rem) {
  li {
    grid-template: "rank farm percent" "rank progress turn" / 1.25rem 1fr 6.25rem;
    gap: 0 0.75rem;
  }

  .turn { align-self: end }
}
