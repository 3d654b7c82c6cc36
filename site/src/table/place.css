.place {
  display: grid;
  grid-template: calc(var(--tabletop) + var(--skirt)) var(--under) calc(var(--floor) + var(--front)) auto / minmax(0, 1fr);
  --fall: calc(var(--toast) / 2 + var(--skirt) + var(--under) + var(--floor) / 2 + 17px);
}

.plate {
  position: relative;
  z-index: 2;
  display: block;
  height: auto;
  padding: 0;
  background: none;
  opacity: 1;
  touch-action: manipulation;
}

.plate:disabled { cursor: default }

.plate::before {
  content: "";
  position: absolute;
  inset: auto 6% calc(var(--skirt) + 6px);
  height: 38%;
  border: 4px solid var(--slice);
  border-radius: 50%;
  background: radial-gradient(closest-side, #ebe8e0 62%, #fff 66%);
  box-shadow: 0 3px 0 #0003;
}

.lift {
  position: absolute;
  z-index: 1;
  bottom: calc(var(--skirt) + 20px);
  left: calc(50% - var(--toast) / 2);
  width: var(--toast);
  transition: translate .15s;
}

@media (hover: hover) {
  .plate:enabled:hover .lift { translate: 0 -6px }
}

.name {
  position: absolute;
  bottom: 8px;
  left: 50%;
  translate: -50%;
  padding: 1px .8em;
  border-radius: 1em;
  background: var(--slice);
  box-shadow: 0 0 0 2px #fff;
  color: #fff;
  font-size: .95rem;
  font-weight: 700;
}

.under { position: relative }
.stains { position: relative; top: 3px; width: 100%; height: calc(var(--floor) - 3px) }

.stains path {
  fill: var(--butter);
  stroke: #d8a70c;
  stroke-width: 1.5;
  animation: splat .2s .38s backwards;
}

@keyframes splat {
  from { transform: scale(0) }
}

@media (max-width: 640px) {
  .plate::before { inset-inline: 2%; height: 30%; border-width: 3px }
  .lift { bottom: calc(var(--skirt) + 14px) }
  .name { padding-inline: .5em; font-size: .78rem }
}
