@import "stet/look";

/* The build works out the page's colors from this leaf green. */
@palette { color: #3f7a34; gray: warm }

:root {
  --frost: light-dark(#2f6fa3, #9ccbf0);
  --scrub: light-dark(#d9cba6, #5a513a);
  --radius: 10px;
  --font-size: 15px;
  --font-heading: "Iowan Old Style", "Palatino Linotype", Charter, Georgia, serif;
}

.flow section { border-top-color: var(--scrub) }
.short-form { max-width: 28rem }
.account-link { display: flex; align-items: center; gap: .5rem; color: inherit; text-decoration: none }

.sign-in { width: 100%; max-width: 24rem; margin-inline: auto }
.signed-out { visibility: hidden }
.sign-in-again { width: 26rem; border: 0; background: none; box-shadow: none }
.sign-in-again[open] { display: grid; gap: 1rem }
.sign-in-again > .row { order: -1 }
.sign-in-again::backdrop { background: var(--background) }
fieldset[name=code] { display: contents }
.pair { display: grid; grid-template-columns: repeat(auto-fit, minmax(9.5rem, 1fr)); gap: 1rem }
.ticks { gap: .5rem 1rem }
q { font-style: italic }
q, .written { white-space: pre-line; overflow-wrap: anywhere }
.decisions { display: grid; grid-template-columns: repeat(auto-fill, minmax(min(100%, 24rem), 1fr)); gap: 1rem; align-items: start }
dialog p > b { white-space: nowrap }
.prose { max-width: 46rem }
.frost { color: var(--frost) }

/* Each step has a color, which warms as it gets more serious. */
.friendly_word { --step: light-dark(#b08900, #e3c34f) }
.first_notice { --step: light-dark(#cc5f10, #f59a52) }
.final_notice { --step: var(--destructive) }
.badge.step { background: color-mix(in srgb, var(--step) 20%, var(--card)); color: var(--foreground) }
.stage { display: inline-flex; flex-wrap: wrap; align-items: center; gap: .25rem .5rem }
.step-dot { width: .6rem; height: .6rem; border-radius: 50%; background: var(--step) }

.step-cards { --column-width: 14rem; --gap: 1rem; padding: 0; list-style: none; align-items: stretch }
.step-cards > li { display: grid; gap: .5rem; border-top: 4px solid var(--step) }

.count {
  min-width: 1rem;
  border-radius: 1rem;
  background: var(--primary);
  color: var(--primary-foreground);
  font: 700 .7rem/1rem var(--font-sans);
  text-align: center;
}

/* On a phone, the count sits by its icon, and the board's figures take two short rows. */
@media (width <= 48rem) {
  nav > a:has(.count) { position: relative }
  .count { position: absolute; inset: 0 auto auto 62% }
  .stats { grid-template-columns: repeat(3, 1fr); gap: .75rem }
  .stats dt { font-size: .8rem }
  .due > li > div { flex-basis: 100% }
}

/* On a tablet, the secretary's seven links only fit without their icons and the app's name. */
@media (48rem < width < 68rem) {
  .shell > header nav svg, .brand-name { display: none }
  .shell :is(th, td) { font-size: .85rem }
  .shell :is(th, td).wrap { min-width: 5rem }
  .next-target { display: block }
  .shell > main { padding-inline: 1rem }
  .stats { grid-template-columns: repeat(6, 1fr); gap: .75rem }
}

@media print { .shell > header .row { display: none } }
