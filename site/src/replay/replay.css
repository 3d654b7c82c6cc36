.lesson { font-weight: 700 }
.player { display: grid; grid-template-columns: minmax(0, 1fr) 320px; gap: 20px 36px; --plot-height: 230px }

/* This leaves room for the lines' names. */
.chart { margin-right: 34px }

.transport { display: flex; align-items: center; gap: 8px; margin-top: 10px }
.transport input { flex: 1; min-width: 0 }
.play { min-width: 92px }
.caption { min-height: 6em; margin: 10px 0 0 }
.caption p { margin: 0 }
.swatch.costly { border-radius: 0; background: var(--jam); clip-path: polygon(0 10%, 100% 10%, 50% 100%) }
.reckoning { display: grid; grid-template-columns: minmax(0, 2fr) minmax(0, 3fr); align-items: start; gap: 16px }

@media (max-width: 820px) {
  .player, .reckoning { grid-template-columns: minmax(0, 1fr) }
  .caption { min-height: 10.5em }
}
