.ledger { display: grid; grid-template-columns: minmax(0, 1fr); gap: 10px }
header { display: flex; align-items: center; justify-content: space-between }
.row-link { color: var(--jam); font-weight: 700 }

/* On a phone, each breakfast is folded into two lines, under a header that's folded the same way. */
@media (max-width: 760px) {
  .ledger :global(:is(table, thead, tbody)) { display: block; min-width: 0 }

  .ledger :global(tr) {
    display: grid;
    grid-template:
      "number number luck drops score"
      "favorite claimed supported unlucky cat" / 1fr 1fr 1.05fr .8fr .9fr;
    padding: 6px 0;
    border-bottom: 1px solid var(--rule);
  }

  .ledger :global(:is(th, td)) {
    height: auto;
    min-width: 0;
    padding: 0;
    border: 0;
    box-shadow: none;
    font-size: 13px;
    line-height: 22px;
    text-align: start;
    white-space: nowrap;
  }

  .ledger :global(th button) { flex-direction: row; gap: 1px; margin: 0; padding: 0; font-size: 12px }
  .ledger :global(th:not([aria-sort]) svg) { display: none }
  .ledger :global(tr > :nth-child(1)) { grid-area: number }
  .ledger :global(tr > :nth-child(8)) { grid-area: score; text-align: end }
  .ledger :global(tr > :nth-child(9)) { grid-area: cat; text-align: end }
  .ledger :global(td:only-child) { grid-column: 1 / -1 }
  .badge { padding-inline: 4px; font-size: 11px }
}
