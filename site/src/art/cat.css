.cat { display: block; width: 100%; overflow: visible; --lid: .1; --pupil: .62 }
.delighted { --lid: 0; --pupil: 1.1 }
.bored { --lid: .52; --pupil: .5 }
.smug { --lid: 1 }
.startled { --lid: 0; --pupil: .3 }

.fur { fill: var(--cat) }
.white { fill: #fffaf0 }
.pink { fill: #f19aa4 }
.iris { fill: #c9e265 }
.paw { fill: #fffaf0; stroke: #b9b0a2; stroke-width: 1.6; stroke-linecap: round }
.mouth, .whiskers, .shut, .tail { fill: none; stroke-linecap: round; stroke-linejoin: round }
.mouth { stroke: var(--cat); stroke-width: 2.2 }
.whiskers { stroke: #fff; stroke-width: 1.6 }
.shut { stroke: #fffaf0; stroke-width: 3; opacity: 0 }
.tongue { opacity: 0 }
.smug .shut, .delighted .tongue { opacity: 1 }

.head { transform-origin: 100px 120px; transition: rotate .3s }
.look { transition: translate .2s }
.pupil { fill: #1d2130; scale: var(--pupil) 1; transition: scale .2s }

.lid {
  transform: scaleY(var(--lid));
  transform-origin: 0 -15px;
  transition: transform .2s;
  animation: blink 6s infinite;
}

.tail {
  stroke: var(--cat);
  stroke-width: 15;
  transform-origin: 150px 180px;
  animation: swish 2.2s ease-in-out infinite alternate;
}

@keyframes blink {
  95%, 100% { transform: scaleY(var(--lid)) }
  97.5% { transform: scaleY(1) }
}

@keyframes swish {
  to { rotate: -13deg }
}
