ul { display: grid; align-content: space-between; gap: 14px; margin: 0; padding: 0; list-style: none }
li { display: grid; grid-template-columns: 1fr 6em; align-items: center; gap: 0 10px }
small { color: var(--soft-ink) }
.who { display: flex; align-items: baseline; gap: 8px; white-space: nowrap }
.who b, .chance { color: var(--slice); font-size: 1.05rem }
.chance, .share { text-align: right; font-variant-numeric: tabular-nums; white-space: nowrap }
.meter { position: relative; height: 12px; border-radius: 3px; background: var(--cream) }
.fill { position: absolute; height: 100%; border-radius: 3px; background: var(--slice); transition: width .3s }

.notch {
  position: absolute;
  top: -3px;
  width: 7px;
  height: 18px;
  border: 1.5px solid var(--butter-edge);
  border-radius: 3px;
  background: var(--butter);
  translate: -50%;
}
