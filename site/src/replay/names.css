.names { overflow: visible }
line { stroke: var(--slice); stroke-dasharray: 2 2 }
text { fill: var(--slice); font-size: 12px; font-weight: 700 }
