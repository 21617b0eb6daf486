@import "stet/look";

/* The page is always dark, by the class on <html>, so that the water can glow. The light colors
   are for printouts. */
@palette { color: #22c3e6; gray: cool }

:root {
  --radius: 0.75rem;
  --background: light-dark(#ffffff, #060d14);
  --sidebar: light-dark(#ffffff, #060d14);
  --card: light-dark(#ffffff, #0d1822);
  --popover: light-dark(#ffffff, #12202c);
  --muted: light-dark(#f5f7f9, #132330);
  --secondary: light-dark(#eff2f5, #182937);
  --accent: light-dark(#e6eaee, #1d3242);
  --border: light-dark(#dde3e8, #1d2e3c);
  --water: light-dark(#087f9c, #3fe0ff);
  --still-water: #2b87ad;
  --called: light-dark(#9a6400, #ffc457);
  --seeped: #c98558;
  --travel: #8d86d9;
  --caught: #5fcf9a;
  --dry: light-dark(#dde3e8, #22323f);
}

h2 { font-size: 1.1rem }

.shell > header { padding-inline: max(1rem, (100% - 79rem) / 2) }
.who { color: inherit; max-width: 10rem; overflow: hidden; text-overflow: ellipsis; white-space: nowrap }

.columns { gap: 1.25rem; align-items: start }
.flow > .card + :is(.card, .columns) { margin-top: 1.25rem }

/* Two fields side by side, where there's room. */
.pair { display: grid; grid-template-columns: repeat(auto-fit, minmax(11rem, 1fr)); gap: 1rem }

.eyebrow { color: var(--muted-foreground); font-size: 0.8rem; font-weight: 600; letter-spacing: 0.05em; text-transform: uppercase }
.running-card .eyebrow { color: var(--water) }
.next-card .eyebrow { color: var(--called) }
:is(.running-card, .next-card) h2 { font-size: 1.35rem; overflow-wrap: anywhere }
hgroup > p.warning { color: var(--warning) }

.hurry, hgroup > p.hurry { color: var(--called); font-weight: 600 }

.own-gate { display: flex; flex-wrap: wrap; align-items: center; justify-content: space-between; gap: 0.75rem 1.5rem }
.own-gate p { margin-top: 0.25rem }
.own-gate > * { margin: 0 }
.own-gate > :first-child { flex: 999 1 18rem }
.own-gate > .gate-buttons { flex: 1 1 auto }
.own-gate[data-status=running] { border-color: var(--water) }
.own-gate[data-status=called] { border-color: var(--called) }

/* These are pressed outdoors, with wet hands. */
.gate-buttons { align-items: start }
.gate-buttons button { flex: 1 1 auto; min-height: 2.75rem; padding-inline: 1.25rem }
.gate-buttons input { width: 3.5rem; min-height: 2.75rem; text-align: center }
.gate-buttons label { display: flex; flex: none; align-items: center; gap: 0.5rem; white-space: nowrap }
.gate-buttons > form { flex: 1 1 auto; margin: 0 }

/* A refusal takes a line of its own, and doesn't widen the form. */
.gate-buttons :is(.field-error, .form-error) { order: 1; width: 0; min-width: 100% }

/* A bar of one or more parts, and the list of figures that goes under it. */
.meter { display: flex; height: 0.5rem; border-radius: 1rem; background: var(--dry) }
.meter > span { transition: width 0.6s }
.meter.thick { height: 1rem; overflow: hidden; border-radius: 0.35rem }
.swatch { display: inline-block; width: 0.65rem; height: 0.65rem; margin-inline-end: 0.5rem; border-radius: 0.2rem }
.delivered { background: var(--water) }
.lost { background: var(--seeped) }
.travel { background: var(--travel) }
.caught { background: var(--caught) }
.unshared { background: var(--dry); outline: 1px solid var(--input) }

.sums { display: grid; grid-template-columns: 1fr; gap: 0.4rem; margin: 0; font-variant-numeric: tabular-nums }
.sums > div { display: flex; justify-content: space-between; gap: 1rem }
.sums :is(dt, dd) { margin: 0; color: var(--foreground); font: inherit }
.sums dd { white-space: nowrap }
.sums > .total { padding-top: 0.5rem; border-top: 1px solid var(--border); font-weight: 650 }
.sums > .source { padding-inline-start: 1.15rem }

@media (width >= 44rem) {
  .sums.across { grid-template-columns: repeat(4, 1fr) }
  .sums.across > div { display: grid; justify-content: start; gap: 0; padding: 0; border: 0 }
  .sums.across dt { color: var(--muted-foreground); font-weight: 400 }
  .sums.across dd { font-size: 1.35rem; font-weight: 600 }
}

.notice { color: var(--muted-foreground); font-size: 0.875rem; overflow-wrap: anywhere }
.notice b { color: var(--called) }

/* This keeps a toast clear of a phone's tab bar. */
@media (width < 44rem) { .toasts { --toasts-inset: auto 1rem 4.5rem auto } }

.centered { max-width: 28rem; padding-top: 8vh }

.sign-in button { width: 100%; min-height: 2.5rem }
.sign-in { width: 100%; max-width: 24rem; margin-inline: auto }
.signed-out { visibility: hidden }
.sign-in-again { width: 26rem; border: 0; background: none; box-shadow: none }
.sign-in-again[open] { display: grid; gap: 1rem }
.sign-in-again > .row { order: -1 }
.sign-in-again::backdrop { background: var(--background) }
fieldset[name=code] { display: contents }
