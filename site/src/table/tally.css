.tally { padding: 8px 4px 6px }

p {
  display: flex;
  flex-wrap: wrap;
  justify-content: center;
  margin: 0;
}

.counts { gap: 0 12px; font-size: .9rem; font-variant-numeric: tabular-nums }
.counts b { font-size: 1.15em }
.none { color: var(--soft-ink) }
.none b { font-weight: 400 }
.marks { gap: 3px; min-height: 17px; padding-top: 4px }
.mark { animation: appear .2s .38s backwards }

@keyframes appear {
  from { scale: 0 }
}

@media (max-width: 640px) {
  .tally { padding: 4px 1px }
  .counts { flex-direction: column; align-items: center; font-size: .78rem; line-height: 1.15 }
  .marks { align-content: start; gap: 1px; min-height: 30px; padding-top: 3px }
  .mark { width: 10px; height: 10px }

  /* A long run has smaller marks, so that it doesn't push the buttons off the screen. */
  .marks:has(:nth-child(11)) .mark { width: 7px; height: 7px; border-width: 1px }
  .marks:has(:nth-child(22)) .mark { width: 5px; height: 5px }
  .marks:has(:nth-child(11)) .butter_down { border-radius: 1px }
}
