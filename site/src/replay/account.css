dl { display: block; margin: 8px 0 0 }
dl > div { display: flex; align-items: baseline; justify-content: space-between; gap: 12px; padding: 3px 0 }
dt, dd { margin: 0; color: inherit; font: inherit; font-variant-numeric: tabular-nums }
.whole { font-size: 1.15rem; font-weight: 700 }
.luck, .whole:last-child { margin-top: 4px; padding-top: 7px; border-top: 1px solid var(--rule) }

/* These are inside the luck above them, so they stay out of the column that's added up. */
.part { padding: 0 4.5em 0 1em; color: var(--soft-ink); font-size: .88rem }
