svg { overflow: visible }

polyline {
  fill: none;
  stroke: var(--slice);
  stroke-width: 2;
  stroke-linejoin: round;
  vector-effect: non-scaling-stroke;
}

.unlucky polyline { stroke-width: 4 }
.to-come { opacity: .16 }
.cursor { stroke: var(--rule); stroke-width: 2 }
.now { fill: var(--slice); stroke: var(--paper); stroke-width: 1.5 }
.claimed { stroke: var(--butter-edge); stroke-width: 2; stroke-dasharray: 6 5 }

.claimed-label {
  fill: #7a5800;
  stroke: var(--paper);
  stroke-width: 4;
  paint-order: stroke;
  font-size: 13px;
  font-weight: 700;
}

.drop text { fill: var(--slice); font-size: 12px; font-weight: 700 }
.costly { fill: var(--jam) }
.butter_down { fill: var(--butter); stroke: var(--butter-edge); stroke-width: 1.5 }
.butter_up { fill: none; stroke: #97877a; stroke-width: 1.5 }

@media (max-width: 640px) {
  .drop > * { scale: .62 }
}
