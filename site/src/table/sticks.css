.sticks {
  position: absolute;
  inset: 32px 1px 0;
  display: flex;
  justify-content: center;
  gap: 6px;
}

.track { position: relative; flex: 0 1 46px }

.stick {
  position: absolute;
  inset: auto 0 0;
  min-height: 2px;
  border-radius: 5px 5px 0 0;
}

.stick b {
  position: absolute;
  bottom: 100%;
  left: 50%;
  translate: -50%;
  font-variant-numeric: tabular-nums;
}

.butter { background: linear-gradient(90deg, #ffec8f, var(--butter) 45%); box-shadow: inset 0 0 0 1.5px var(--butter-edge) }
.evidence { background: var(--cat); color: var(--cat); transition: height .3s .35s }

.slider {
  flex-basis: 76px;
  border-radius: 6px 6px 0 0;
  background: repeating-linear-gradient(#0000 0 calc(25% - 1px), #33241a2b 0 25%), #ffffffa6;
}

.slider:has(:focus-visible) { outline: 2px solid var(--ink); outline-offset: 3px }
.slider b { margin-bottom: 6px; font-size: 1.1rem }

/* The handle. */
.slider .stick::before {
  content: "";
  position: absolute;
  inset: -6px -4px auto;
  height: 12px;
  border: 2px solid #fff;
  border-radius: 6px;
  background: var(--slice);
  box-shadow: 0 1px 3px #0006;
}

/* It's longer than the track by the size of its thumb, so the thumb's middle is on the handle. */
input {
  position: absolute;
  inset: -12px 0;
  width: 100%;
  height: calc(100% + 24px);
  margin: 0;
  appearance: none;
  background: none;
  outline: none;
  cursor: ns-resize;
  direction: rtl;
  writing-mode: vertical-lr;
  touch-action: none;
}

input::-webkit-slider-runnable-track { background: none }
input::-webkit-slider-thumb { width: 76px; height: 24px; appearance: none; opacity: 0 }
input::-moz-range-track { background: none }
input::-moz-range-thumb { width: 76px; height: 24px; border: 0; opacity: 0 }

.payout {
  position: absolute;
  z-index: 1;
  top: calc(100% + var(--floor));
  left: 50%;
  translate: -50%;
  margin: 0;
  padding: 1px 10px;
  border-radius: 6px;
  background: var(--paper);
  font-size: .85rem;
  white-space: nowrap;
}

@media (max-width: 760px) {
  .sticks { inset: 28px 5px 0; gap: 1px }
  .slider { flex-basis: 84% }
  .stick b { font-size: .66rem; letter-spacing: -.04em }
  .slider b { font-size: .9rem }
  .payout { padding: 0 4px; font-size: .72rem; line-height: 1.15; text-align: center }
  .payout span { display: block; font-size: .62rem }
}

/* Where a share stands beside the cat's odds, a figure that's wider than its stick grows away from
   the other one, so the gap between them stays. */
@media (max-width: 640px) {
  .sticks:has(.butter):has(.evidence) {
    gap: 4px;

    .track { flex-basis: 46px }
    .stick b { min-width: 100%; translate: none; text-align: center }
    .butter b { right: 0; left: auto }
    .evidence b { left: 0 }
    .slider b { font-size: .8rem }
    .slider.full b { font-size: .66rem }
    .slider .stick::before { inset-inline: -3px }
  }
}
