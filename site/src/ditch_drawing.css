.ditch-scroller.scrolls { overflow: auto hidden }
.ditch { position: relative; height: clamp(7rem, 15vw, 13rem); container-type: inline-size }
svg { position: absolute; inset: 0; width: 100%; height: 100%; overflow: visible }
polyline { fill: none; stroke-linecap: round; stroke-linejoin: round; vector-effect: non-scaling-stroke }

/* The glow is on the whole picture, since a filter inside it would be stretched with it. */
svg { filter: drop-shadow(0 0 5px #1fb6e8aa) drop-shadow(0 0 18px #1fb6e877) }
.bank { stroke: #0f3244; stroke-width: 11 }
.bed { stroke: var(--still-water); stroke-width: 2 }
.flowing { stroke: var(--water); stroke-width: 6 }

.glint {
  position: absolute;
  width: 5px;
  height: 4px;
  border-radius: 50%;
  background: white;
  opacity: 0;
  translate: -50% -50%;
  animation: glint 1.5s ease-out infinite;
}

.headgate {
  position: absolute;
  left: 1.5%;
  width: 0.5rem;
  height: 2rem;
  border-radius: 0.2rem;
  background: var(--muted-foreground);
  translate: -50% -50%;
}

.headgate small { position: absolute; top: 2.3rem; left: -0.4rem; color: var(--muted-foreground) }

ol { margin: 0; padding: 0; list-style: none }
li { --tone: var(--still-water); position: absolute; margin: 0; translate: -50% -50% }
li[data-status=running] { --tone: var(--water); z-index: 1 }
li:is([data-status=called], [data-status=up_next]) { --tone: var(--called) }
li[data-status=standing_aside] { --tone: var(--input) }

/* The ring fills with the farm's share, around its rank. It takes up only part of the space from
   one gate to the next, so that the ditch shows between them. */
.dial {
  --full-size: 2.6rem;
  --size: min(var(--full-size), var(--gate-spacing) * 0.68cqw);
  display: grid;
  place-items: center;
  width: var(--size);
  height: var(--size);
  border: calc(var(--size) * 0.105) solid transparent;
  border-radius: 50%;
  background:
    linear-gradient(var(--background) 0 0) padding-box,
    conic-gradient(var(--tone) var(--filled), var(--dry) 0) border-box;
  font-size: min(1em, var(--size) * 0.52);
  font-weight: 650;
  line-height: 1;
}

li:is([data-status=called], [data-status=up_next]) {
  & .dial { color: var(--tone); box-shadow: 0 0 calc(var(--size) * 0.42) #ffc45755 }
  & b { color: var(--tone) }
}

li[data-status=running] {
  & .dial {
    border-color: #e6fcff;
    background: var(--water);
    color: #04222c;
    box-shadow: 0 0 1rem var(--water), 0 0 3rem var(--water);
  }

  &::before {
    content: "";
    position: absolute;
    inset: 0;
    border: 2px solid var(--water);
    border-radius: 50%;
    animation: spread 2.4s ease-out infinite;
  }

  & b { color: var(--tone) }
}

.label {
  position: absolute;
  top: calc(100% + 0.35rem);
  left: 50%;
  display: grid;
  width: min(12vw, 10.5rem);
  font-size: 0.85rem;
  line-height: 1.25;
  text-align: center;
  translate: -50% 0;
}

li:nth-child(odd) .label { top: auto; bottom: calc(100% + 0.35rem) }
.label b { overflow: hidden; font-weight: 550; text-overflow: ellipsis; white-space: nowrap }
.label small { color: var(--muted-foreground); font-variant-numeric: tabular-nums }

/* Where there's no room for names, the ranks lead to the standings. */
.crowded .label { display: none }

@media (width < 54rem) {
  .label, .headgate small { display: none }
  .dial { --full-size: 1.8rem; font-size: min(0.8rem, var(--size) * 0.52) }
}

@keyframes glint { 10% { opacity: 1 } 60% { opacity: 0 } }
@keyframes spread { to { opacity: 0; transform: scale(1.9) } }

@media (prefers-reduced-motion: reduce) {
  .glint, li[data-status=running]::before { animation: none }
}
