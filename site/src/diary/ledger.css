.ledger { display: grid; grid-template-columns: minmax(0, 1fr); gap: 10px }
header { display: flex; align-items: center; justify-content: space-between }
.row-link { color: var(--jam); font-weight: 700 }
