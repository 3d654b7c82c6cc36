.toy { display: grid; grid-template-columns: minmax(0, 2fr) minmax(0, 3fr); gap: 8px 40px; --plot-height: 190px }
p, label { margin: 12px 0 0 }
[role="status"] { min-height: 3em; font-weight: 700 }
svg { overflow: visible }
polyline { fill: none; stroke: var(--jam); stroke-width: 3; vector-effect: non-scaling-stroke }
line { stroke: var(--cat); stroke-width: 1.5; stroke-dasharray: 4 4 }
text { text-anchor: middle }
.yours { fill: var(--butter); stroke: var(--butter-edge); stroke-width: 1.5 }
.honest { fill: var(--cat) }

@media (max-width: 760px) {
  .toy { grid-template-columns: minmax(0, 1fr) }
}
