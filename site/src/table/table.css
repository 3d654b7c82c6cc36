/* The scenery and the six places are laid over each other, and share these heights. The stains
   lie on --floor, and what a bet would pay is in front of them, on --front. */
.kitchen {
  --toast: clamp(50px, 10.5vw, 96px);
  --tabletop: calc(var(--toast) + 12px);
  --skirt: 40px;
  --under: clamp(140px, 100vh - 650px, 220px);
  --floor: 50px;
  --front: 26px;
  --wallpaper: repeating-linear-gradient(90deg, #cfe7de 0 30px, #c5e0d6 30px 60px);

  overflow: hidden;
  border: 1px solid var(--rule);
  border-radius: 20px;
  background: var(--paper);
  box-shadow: 0 10px 30px -14px #6b4a1a66;
}

.table { position: relative }

.places {
  position: relative;
  display: grid;
  grid-template-columns: repeat(6, minmax(0, 1fr));
  margin: 0;
  padding: 0 3.5%;
  list-style: none;
}

.hint {
  position: absolute;
  top: calc(var(--tabletop) + var(--skirt) + 34px);
  width: 100%;
  margin: 0;
  color: #35614f;
  font: italic 1.35rem var(--font-heading);
  text-align: center;
}

.scenery {
  position: absolute;
  inset: 0 0 auto;
  display: grid;
  grid-template-rows: var(--tabletop) var(--skirt) var(--under) calc(var(--floor) + var(--front));
  background: var(--wallpaper);
}

.cloth, .skirt {
  --check: #d9483a59;
  background:
    repeating-linear-gradient(90deg, var(--check) 0 22px, transparent 22px 44px),
    repeating-linear-gradient(var(--check) 0 var(--row), transparent var(--row) calc(2 * var(--row))),
    #fffaf0;
}

.cloth { --row: 12px; clip-path: polygon(2.5% 0, 97.5% 0, 99.3% 100%, .7% 100%) }

.skirt {
  --row: 20px;
  z-index: 1;
  margin: 0 .7%;
  border-radius: 0 0 10px 10px;
  box-shadow: inset 0 0 0 40px #7a1c121f, 0 6px 8px #0003;
}

.legs {
  z-index: 0;
  margin: 0 1.6% -16px;
  border: solid #a9743f;
  border-width: 0 clamp(5px, 1.6vw, 18px);
}

.floor {
  border-top: 5px solid #fffaf0;
  background: repeating-linear-gradient(-62deg, #0000 0 88px, #0000001a 88px 90px), #b9a58f;
}

@media (max-width: 760px) {
  .kitchen { --front: 28px }
}

@media (max-width: 640px) {
  .kitchen { --tabletop: calc(var(--toast) + 14px); --skirt: 34px; --floor: 24px }

  /* The space under the table takes what's left of the screen, after the tallest of all else. */
  .kitchen { --under: clamp(110px, 100svh - 620px, 220px) }
  .places { padding: 0 2% }
}
