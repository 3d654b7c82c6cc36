.timeline { --over: #d9483a; --under: #4a9bd4 }
.swatch.over { background: var(--over) }
.swatch.under { background: var(--under) }
.gap { overflow: visible }
line { stroke-width: 5 }
line.over { stroke: var(--over) }
line.under { stroke: var(--under) }
.claimed { fill: var(--butter); stroke: var(--butter-edge); stroke-width: 1.5 }
.supported { fill: var(--cat) }

@media (max-width: 640px) {
  line { stroke-width: 3 }
  .claimed { r: 4.5px }
  .supported { r: 2.5px }
}
