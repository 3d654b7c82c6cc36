.bands { --came-true: #58a67c }
.swatch.came-true { background: var(--came-true) }
text { text-anchor: middle }
.name { fill: var(--ink); font-weight: 700 }
.value { fill: var(--ink); font-size: 11px }
rect.claimed { fill: var(--butter); stroke: var(--butter-edge) }
rect.supported { fill: var(--cat) }
rect.came-true { fill: var(--came-true) }
