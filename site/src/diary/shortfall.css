.shortfall { display: grid; grid-template-columns: minmax(0, 2fr) minmax(0, 3fr); gap: 16px 40px; --plot-height: 190px }
.slices { --cause: #4a9bd4 }
.going_on { --cause: #7a4fc0 }
.stopping { --cause: #d9483a }
.bet { --cause: #e0ac00 }
.swatch { background: var(--cause) }
rect { fill: var(--cause) }
.stack { overflow: visible }
p { margin: 8px 0 0 }
.lesson { font-weight: 700 }
ul { margin: 8px 0 0; padding: 0; list-style: none }
li { display: flex; justify-content: space-between; gap: 12px; margin: 0; padding: 6px 0; border-bottom: 1px solid var(--rule) }
li b { font-variant-numeric: tabular-nums }

@media (max-width: 900px) {
  .shortfall { grid-template-columns: minmax(0, 1fr) }
}
