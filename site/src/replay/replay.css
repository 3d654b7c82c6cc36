hgroup .lesson { color: inherit; font-weight: 700 }
.player { display: grid; grid-template-columns: minmax(0, 1fr) 320px; gap: 20px 36px; --plot-height: 230px }
.transport { display: flex; align-items: center; gap: 8px; margin-top: 10px }
.transport input { flex: 1; min-width: 0 }
.play { min-width: 92px }
.caption { min-height: 3em; margin: 10px 0 0 }

@media (max-width: 820px) {
  .player { grid-template-columns: minmax(0, 1fr) }
  .caption { min-height: 4.5em }
}
