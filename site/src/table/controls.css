footer {
  display: flex;
  flex-wrap: wrap;
  align-items: center;
  gap: 10px 32px;
  min-height: 82px;
  padding: 8px 3.5%;
  border-top: 1px solid var(--rule);
}

p { display: grid; margin: 0; line-height: 1.25 }
strong { font: 700 1.35rem/1.2 var(--font-heading) }
small { color: var(--soft-ink) }
.purse { display: flex; align-items: center; gap: 12px }
.buttons { display: flex; flex-wrap: wrap; gap: 8px; margin-left: auto }
button, .button { height: 44px }
.primary { min-width: 150px; font-weight: 700 }

@media (max-width: 640px) {
  footer { gap: 4px 12px; padding-block: 5px 8px }
  .purse :global(svg) { width: 44px; height: 44px }
  .score { flex: auto; font-size: .86rem }
  .score strong { font-size: 1.2rem }
  .score small { font-size: .76rem }
  .buttons { width: 100% }
  .buttons > * { flex: 1; padding-inline: 8px }
  .primary { min-width: 0 }

  /* There's no room for a second row, so a label that doesn't fit takes two lines. */
  .crowded { flex-wrap: nowrap; gap: 5px }
  .crowded > * { flex: auto; padding: 0 4px; font-size: .86rem; line-height: 1.1; white-space: normal }

  /* Nor is there room for the spinner that a button gets while its question is open. */
  .crowded > ::before { content: none }
}
