@import "stet/look";

/* The page is always dark, by the class on <html>, so that the water can glow. */
@palette { color: #22c3e6; gray: cool }

:root { --radius: 0.75rem }

.brand svg { color: var(--primary-text) }
.who { max-width: 10rem; overflow: hidden; text-overflow: ellipsis; white-space: nowrap }

/* Two fields side by side, where there's room. */
.pair { display: grid; grid-template-columns: repeat(auto-fit, minmax(11rem, 1fr)); gap: 1rem }

.alone { max-width: 28rem; padding-top: 10vh }
.alone > a { justify-self: center; align-self: center }

.sign-in { width: 100%; max-width: 24rem; margin-inline: auto }
.signed-out { visibility: hidden }
.sign-in-again { width: 26rem; border: 0; background: none; box-shadow: none }
.sign-in-again[open] { display: grid; gap: 1rem }
.sign-in-again > .row { order: -1 }
.sign-in-again::backdrop { background: var(--background) }
fieldset[name=code] { display: contents }
