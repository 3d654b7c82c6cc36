@import "stet/look";

@palette { color: #b8382b; gray: warm }

:root {
  --radius: 12px;
  --font-size: 15px;
  --font-heading: "Iowan Old Style", "Palatino Linotype", Georgia, "Liberation Serif", serif;

  --ink: #33241a;
  --soft-ink: #6d5a4b;
  --paper: #fffdf6;
  --cream: #fbf2de;
  --rule: #e6d8bb;
  --butter: #ffd93b;
  --butter-edge: #b98600;
  --jam: #b8382b;
  --cat: #3f4a63;
}

/* Each slice has one color, on its plate and in every chart. */
.alfie { --slice: #1f6fb5 }
.bea { --slice: #c2407e }
.cyril { --slice: #2c7d46 }
.dot { --slice: #bd5608 }
.edie { --slice: #7a4fc0 }
.fred { --slice: #55616b }

/* One drop. The two landings differ in shape as well as in color. */
.mark {
  display: inline-block;
  box-sizing: border-box;
  width: 13px;
  height: 13px;
}

.mark.butter_down { border: 1.5px solid var(--butter-edge); border-radius: 3px; background: var(--butter) }
.mark.butter_up { border: 1.5px solid #97877a; border-radius: 50% }

/* A sample of a color, in a legend. */
.swatch { display: inline-block; width: .8em; height: .8em; margin-right: .4em; border-radius: 3px }
.swatch.butter { background: var(--butter); box-shadow: inset 0 0 0 1.5px var(--butter-edge) }
.swatch.evidence { background: var(--cat) }

html, body, .page {
  background: var(--cream);
  color: var(--ink);
}

.page {
  max-width: 1080px;
  margin: 0 auto;
  padding: 0 16px 28px;
}

.masthead {
  display: flex;
  flex-wrap: wrap;
  align-items: center;
  justify-content: space-between;
  gap: 6px 20px;
  padding: 12px 0;
}

.masthead > a {
  display: flex;
  align-items: center;
  gap: 10px;
  color: inherit;
  font: 700 1.65rem var(--font-heading);
  text-decoration: none;
}

.masthead nav { display: flex; gap: 4px }

.masthead nav a {
  padding: 6px 14px;
  border-radius: 20px;
  color: inherit;
  text-decoration: none;
  white-space: nowrap;
}

.masthead nav a:hover { background: #33241a14 }
.masthead nav a[aria-current] { background: var(--butter); font-weight: 700 }

.page > .alert { margin: 0 0 12px }

/* The screens that are read, and not played. */
.sheet { display: grid; grid-template-columns: minmax(0, 1fr); gap: 16px; padding-top: 8px }
.sheet > header { display: flex; flex-wrap: wrap; align-items: center; justify-content: space-between; gap: 10px 24px }
.sheet hgroup { flex: 1 1 20em }
.sheet h1 { margin: 0; font-size: 1.9rem; line-height: 1.15 }
.sheet h2 { margin: 0; font: 700 1.35rem var(--font-heading) }
.sheet hgroup p { margin: 4px 0 0; color: var(--soft-ink); font-size: 1.05rem }

.panel, .figures > div {
  padding: 18px 22px;
  border: 1px solid var(--rule);
  border-radius: 16px;
  background: var(--paper);
}

.figures { display: grid; grid-template-columns: repeat(4, minmax(0, 1fr)); gap: 16px; margin: 0 }
.figures > div { padding-block: 14px }
.figures dt { color: inherit; font-weight: 700 }
.figures dd { margin: 0; color: var(--soft-ink); font-size: .88rem; line-height: 1.35 }
.figures dt + dd { color: inherit; font: 700 2rem/1.25 var(--font-heading) }
.legend { display: flex; flex-wrap: wrap; gap: 0 14px; margin: 4px 0 0; color: var(--soft-ink); font-size: .88rem }
.tick { fill: var(--soft-ink); font-size: 12px }

@media (max-width: 640px) {
  .panel, .figures > div { padding: 12px }
  .figures { grid-template-columns: repeat(2, minmax(0, 1fr)); gap: 8px }
  .sheet h1 { font-size: 1.5rem }
  .page { padding: 0 8px 4px }
  .masthead { gap: 0; padding: 4px 0 }
  .masthead > a { gap: 4px; width: 98px; font-size: .8rem; line-height: 1 }
  .masthead img { width: 26px; height: 26px }
  .masthead nav { gap: 0; font-size: .82rem }
  .masthead nav a { padding: 7px }
}

@media (prefers-reduced-motion: reduce) {
  *, *::before, *::after {
    animation: none !important;
    transition: none !important;
  }
}
