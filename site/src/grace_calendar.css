.growing { background-color: light-dark(#d8eecb, #263d20); color: light-dark(#24521b, #c1e7af) }
.winter { background-color: light-dark(#dcecf8, #1e3344); color: light-dark(#1f5580, #b3d8f5) }
.excused { background-color: light-dark(#ecdff7, #382a48); color: light-dark(#623591, #dcc3f5) }

/* The days that don't count are hatched too, so that color isn't the only sign. */
.day:is(.winter, .excused) {
  background-image: repeating-linear-gradient(135deg, transparent 0 4px, color-mix(in srgb, currentColor 14%, transparent) 4px 6px);
}

.tally { display: grid; grid-template-columns: repeat(3, 1fr); gap: .5rem }
.tally > div { display: flex; flex-direction: column; padding: .6rem .75rem; border-radius: var(--radius) }
.tally dt { color: inherit; font-size: .85rem }
.tally dd { order: -1; margin: 0; font: 700 1.7rem/1.2 var(--font-heading) }

.months { display: flex; flex-wrap: wrap; gap: 3px 1.25rem; align-items: start }
.paused { flex: 100%; max-width: none; margin: 0; display: flex; align-items: center; gap: .5rem; padding: .3rem .75rem; border-radius: 6px; font-size: .85rem }
.month { flex: 14rem; display: grid; grid-template-columns: repeat(7, 1fr); gap: 3px; padding-block: .5rem; text-align: center }
.month h3 { grid-column: 1 / -1; text-align: start }
.month small, .day:not(.growing, .winter, .excused) { color: var(--muted-foreground) }

.day { border-radius: 6px; font-size: .85rem; line-height: 2rem; font-variant-numeric: tabular-nums }
.day.growing.gone { text-decoration: line-through }
.day.deadline { background: var(--primary); color: var(--primary-foreground); font-weight: 700 }
.day[aria-current] { box-shadow: inset 0 0 0 2px var(--foreground); font-weight: 700 }
