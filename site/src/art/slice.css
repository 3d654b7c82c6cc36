/* Whoever draws a slice sets --fall, which is how far it is to the floor. */
.toast-slice {
  position: relative;
  display: block;
  aspect-ratio: 1;
  pointer-events: none;
  transform-style: preserve-3d;
}

.toast-slice svg {
  position: absolute;
  inset: 0;
  overflow: visible;
  backface-visibility: hidden;
}

.back { transform: rotateX(180deg) }
.crust { fill: #b06a2b; stroke: #7c4416; stroke-width: 2.5; stroke-linejoin: round }
.crumb { fill: #f2cb88 }
.back .crumb { fill: #d9a159 }
.melted { fill: #fbdc6b }
.pat { fill: #fff09a; stroke: #e3b520; stroke-width: 2 }
.face { fill: none; stroke: #5a3513; stroke-linecap: round }
.scorch { fill: none; stroke: #a9682b; stroke-width: 5; stroke-linecap: round }
.puddle { fill: var(--butter); stroke: #d8a70c; stroke-width: 2; transform-origin: 50px 50px; scale: 0 }

[data-landing] { animation: tumble 1.35s both }
[data-landing="butter_up"] { --turn: 414deg; --upright: 360deg }
[data-landing="butter_down"] { --turn: 594deg; --upright: 720deg }
[data-landing="butter_down"] .puddle { animation: squelch 1.35s }

@keyframes squelch {
  0%, 29%, 80%, 100% { scale: 0 }
  38%, 76% { scale: 1 }
}

@keyframes tumble {
  0% {
    transform: translateY(0) rotateX(0) rotate(0);
    animation-timing-function: cubic-bezier(.45, 0, .9, .6);
  }
  30%, 42%, 76% { transform: translateY(var(--fall)) rotateX(var(--turn)) rotate(14deg) }
  36% { transform: translateY(calc(var(--fall) - 9px)) rotateX(var(--turn)) rotate(10deg) }
  100% { transform: translateY(0) rotateX(var(--upright)) rotate(0) }
}

.rain-cloud { position: absolute; inset: auto 0 84%; pointer-events: none }
.cloud { fill: #7d889c; stroke: #fff; stroke-width: 2.5 }

.rain {
  stroke: #2f7fd0;
  stroke-width: 3;
  stroke-dasharray: 5 7;
  stroke-linecap: round;
  animation: rain .6s linear 20;
}

@media (max-width: 640px) {
  .rain-cloud { bottom: 53% }
}

@keyframes rain {
  to { stroke-dashoffset: -12 }
}
