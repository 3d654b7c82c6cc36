.wall {
  display: grid;
  grid-template-columns: minmax(0, 1fr) clamp(130px, 19vw, 200px) minmax(0, 1fr);
  align-items: center;
  gap: 0 10px;
  min-height: 196px;
  padding: 0 3%;
  background: var(--wallpaper);
}

.seat { z-index: 1; align-self: end; margin-bottom: -11px; translate: 4.5% }

.notice, .bubble {
  position: relative;
  margin: 14px 0 26px;
  padding: 12px 16px;
  background: var(--paper);
  box-shadow: 0 3px 8px #1d4a3a2e;
}

.notice { max-width: 356px; border-radius: 4px; rotate: -1deg }

/* The pin that holds the notice up. */
.notice::before {
  content: "";
  position: absolute;
  top: -5px;
  left: 50%;
  width: 12px;
  height: 12px;
  border-radius: 50%;
  background: var(--jam);
  box-shadow: 0 2px 2px #0005;
}

h1 { margin: 0 0 4px; font-size: 1.25rem }

.rate {
  display: flex;
  align-items: center;
  justify-content: space-between;
  gap: 8px;
  margin: 0;
  font-size: .88rem;
}

.rate b { white-space: nowrap }
.sample { display: flex; flex: none; gap: 2px }
.segmented { display: flex; margin-top: 8px }
.segmented button { flex: 1 }
.segmented button[aria-pressed="true"] { opacity: 1; font-weight: 700 }

.bubble { z-index: 1; border-radius: 18px }
.bubble strong { font: 700 1.25rem/1.2 var(--font-heading) }
.bubble p { margin: 4px 0 0 }
.lesson { color: var(--cat); font-weight: 700 }

.bubble::before {
  content: "";
  position: absolute;
  top: calc(50% - 10px);
  right: calc(100% - 1px);
  width: 16px;
  height: 20px;
  background: inherit;
  clip-path: polygon(0 70%, 100% 0, 100% 100%);
}

/* The rain cloud rises this far up the wall, so the bubble makes way for it. */
@media (min-width: 641px) {
  :global(.kitchen:has(.rain-cloud)) .bubble { margin-bottom: calc(.44 * var(--toast) + 14px) }
}

/* The cat's row keeps its height, so that the plates don't move from under a finger. */
@media (max-width: 760px) {
  .wall { grid-template: auto minmax(124px, auto) / 96px minmax(0, 1fr); gap: 0 8px }
  .notice { grid-column: 1 / -1; max-width: none; margin: 12px 0 0; padding: 8px 12px; rotate: none }
  .seat { margin-bottom: -6px }
  .bubble { margin: 8px 0 10px; padding: 8px 12px; font-size: .85rem; line-height: 1.3 }
  h1, .bubble strong { font-size: 1.05rem }
}

@media (max-width: 640px) {
  .wall { grid-template: auto minmax(124px, auto) / 76px minmax(0, 1fr); padding: 0 2% }
  .notice { margin-top: 8px; padding: 5px 10px 6px; line-height: 1.3 }
  .notice::before { top: -7px; left: 75% }
  h1 { margin: 0 }
  .segmented { margin-top: 4px }
  .bubble { margin: 4px 0 7px; padding: 4px 10px 5px; border-radius: 14px; font-size: .82rem; line-height: 1.2 }
  .bubble p { margin-top: 2px }
}
