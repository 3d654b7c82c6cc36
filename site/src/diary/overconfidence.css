.levels { justify-self: start }
.levels [aria-pressed="true"] { font-weight: 700 }
.charts { display: grid; grid-template-columns: minmax(0, 5fr) minmax(0, 4fr); gap: 16px }

@media (max-width: 900px) {
  .charts { grid-template-columns: minmax(0, 1fr) }
}
