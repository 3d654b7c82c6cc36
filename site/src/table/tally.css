.tally { padding: 8px 4px 6px }

p {
  display: flex;
  flex-wrap: wrap;
  justify-content: center;
  margin: 0;
}

.counts { gap: 0 12px; font-size: .9rem; font-variant-numeric: tabular-nums }
.counts b { font-size: 1.15em }
.none { color: var(--soft-ink) }
.none b { font-weight: 400 }
.marks { gap: 3px; min-height: 17px; padding-top: 4px }
.mark { animation: appear .2s .38s backwards }

@keyframes appear {
  from { scale: 0 }
}

@media (max-width: 640px) {
  .counts { flex-direction: column; align-items: center; font-size: .78rem; line-height: 1.25 }
  .marks { gap: 2px }
  .mark { width: 10px; height: 10px }
}
