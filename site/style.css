@import "stet/look";

@palette { color: #1560a8 }

:root {
  --font-heading: "Iowan Old Style", "Palatino Linotype", Palatino, Georgia, serif;
  --font-size: 0.9375rem;
  --sea: light-dark(#cbe4f2, #10293f);
}

/* The way out is always blue, and the way home terracotta. */
.outbound { --leg: light-dark(#1560a8, #7db8f0) }
.homeward { --leg: light-dark(#b4501e, #f0a070) }

/* Layout */
.with-aside { display: grid; grid-template-columns: minmax(0, 1fr) minmax(0, 23rem); gap: 1.5rem 2rem; align-items: start }
@media (max-width: 56rem) { .with-aside { grid-template-columns: minmax(0, 1fr) } }
.spread { display: flex; flex-wrap: wrap; justify-content: space-between; align-items: center; gap: 0.25rem 1rem }
.cards { display: grid; grid-template-columns: repeat(auto-fill, minmax(min(20rem, 100%), 1fr)); gap: 1.25rem; padding: 0; list-style: none }
.chips { display: flex; flex-wrap: wrap; gap: 0.375rem; padding: 0; list-style: none }
.spread > *, .cards p, .stack > .alert, .alert p { max-width: none; margin: 0 }
.stats { margin-bottom: 1.25rem }
.stack > :is(h2, h3) + .list { margin-top: -0.75rem }
.list small { white-space: normal }
.chips li, .cards li { margin: 0 }

/* Cards */
.card { position: relative; overflow-wrap: anywhere }
.card.empty { padding-block: 3rem }
.card:has(.covers-card):hover { border-color: var(--primary) }
.covers-card { color: inherit; text-decoration: none }
.covers-card::after { content: ""; position: absolute; inset: 0 }
h1 .badge { font-family: var(--font-sans); letter-spacing: normal; vertical-align: middle }
a.badge { text-decoration: none }
.facts { display: block }
.facts dt { color: var(--muted-foreground); font-size: 0.8125rem }
.facts dd { margin: 0.125rem 0 0.75rem }
.facts dd:last-child { margin-bottom: 0 }
.saving { color: var(--muted-foreground); white-space: nowrap }
.saving strong { color: light-dark(#17703c, #6fd398); font-family: var(--font-heading); font-size: 1.625rem }
.typed, dialog.confirm p { white-space: pre-line }

/* The fleet's calendar */
@media screen and (min-width: 56.001rem) {
  .fleet-month { max-height: calc(100dvh - var(--look-bars) - 2rem) }
  .fleet-month .month-days { width: 86%; padding: 0 }
}

/* Forms */
.short-form { max-width: 30rem }
dialog.roomy { width: 44rem }
.field-pair { display: grid; grid-template-columns: 1fr 1fr; gap: 1rem }
.pasted { min-height: 8rem; max-height: 30dvh }
.bad-lines { max-height: 25dvh; margin: 0; overflow: auto; overflow-wrap: anywhere }

/* Signing in */
.sign-in { width: 100%; max-width: 24rem; margin-inline: auto }
.signed-out { visibility: hidden }
.sign-in-again { width: 26rem; border: 0; background: none; box-shadow: none }
.sign-in-again[open] { display: grid; gap: 1rem }
.sign-in-again > .row { order: -1 }
.sign-in-again::backdrop { background: var(--background) }
fieldset[name=code] { display: contents }
