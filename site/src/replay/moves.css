.costly { color: var(--jam); font-weight: 700 }
.best { white-space: normal }
