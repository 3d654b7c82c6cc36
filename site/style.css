@import "stet/look";

@palette { color: #b8382b; gray: warm }

:root {
  --radius: 12px;
  --font-size: 15px;
  --font-heading: "Iowan Old Style", "Palatino Linotype", Georgia, "Liberation Serif", serif;

  --ink: #33241a;
  --soft-ink: #6d5a4b;
  --paper: #fffdf6;
  --cream: #fbf2de;
  --rule: #e6d8bb;
  --butter: #ffd93b;
  --butter-edge: #b98600;
  --jam: #b8382b;
  --cat: #3f4a63;
}

/* Each slice has one color, on its plate and in every chart. */
.alfie { --slice: #1f6fb5 }
.bea { --slice: #c2407e }
.cyril { --slice: #2c7d46 }
.dot { --slice: #bd5608 }
.edie { --slice: #7a4fc0 }
.fred { --slice: #55616b }

/* One drop. The two landings differ in shape as well as in color. */
.mark {
  display: inline-block;
  box-sizing: border-box;
  width: 13px;
  height: 13px;
}

.mark.butter_down { border: 1.5px solid var(--butter-edge); border-radius: 3px; background: var(--butter) }
.mark.butter_up { border: 1.5px solid #97877a; border-radius: 50% }

/* A sample of a color, in a legend. */
.swatch { display: inline-block; width: .8em; height: .8em; margin-right: .4em; border-radius: 3px }
.swatch.butter { background: var(--butter); box-shadow: inset 0 0 0 1.5px var(--butter-edge) }
.swatch.evidence { background: var(--cat) }

html, body, .page {
  background: var(--cream);
  color: var(--ink);
}

.page {
  max-width: 1080px;
  margin: 0 auto;
  padding: 0 16px 28px;
}

.masthead {
  display: flex;
  flex-wrap: wrap;
  align-items: center;
  justify-content: space-between;
  gap: 6px 20px;
  padding: 12px 0;
}

.masthead > a {
  display: flex;
  align-items: center;
  gap: 10px;
  color: inherit;
  font: 700 1.65rem var(--font-heading);
  text-decoration: none;
}

@media (max-width: 640px) {
  .page { padding-inline: 8px }
  .masthead { justify-content: center }
}

@media (prefers-reduced-motion: reduce) {
  *, *::before, *::after {
    animation: none !important;
    transition: none !important;
  }
}
