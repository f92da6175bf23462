@import "stet/look";

@palette { color: #27477d; gray: neutral }

:root {
  --font-heading: "Iowan Old Style", "Palatino Linotype", Georgia, "Liberation Serif", serif;
  --radius: 6px;
  --gutter: clamp(1rem, 2.2vw, 2rem);
  --brass: #d2b06a;
  --loose: #eda83a;
  --desk: #f5f2ea;
  --paper: #fff;
  --wash: #e9eff9;
}

body { background: var(--desk); }
h2 { font-family: var(--font-heading); }
h3, p { margin: 0; }

/* Each standing has one color, wherever it's drawn. It always has a word as well. */
.is-unused { --tone: #6f6a62; }
.is-identified { --tone: #2563a8; }
.is-offered { --tone: #a15c00; }
.is-reserved { --tone: #7444b5; }
.is-conditional { --tone: #0a7182; }
.is-admitted { --tone: #23763a; }
.is-withdrawn { --tone: #55606e; }
.is-excluded { --tone: #bb2d24; }
.is-struck { --tone: #8f1a4d; }

@media screen and (prefers-color-scheme: dark) {
  :root { --desk: #14161b; --paper: #3a3e47; --wash: #1f2a3f; }
  .is-unused { --tone: #a39e95; }
  .is-identified { --tone: #82b4f0; }
  .is-offered { --tone: #f0b552; }
  .is-reserved { --tone: #c3a2f2; }
  .is-conditional { --tone: #5fcfe0; }
  .is-admitted { --tone: #6fd08a; }
  .is-withdrawn { --tone: #a9b4c2; }
  .is-excluded { --tone: #f5948c; }
  .is-struck { --tone: #f08fb9; }
}

.standings { display: flex; flex-wrap: wrap; gap: .35rem; margin: 0; padding: 0; list-style: none; }

.standing {
  padding: .1rem .55rem;
  border-radius: .8rem;
  background: color-mix(in srgb, var(--tone) 11%, var(--card));
  color: var(--tone);
  font-size: .8rem;
  font-weight: 600;
}

.sticker {
  display: inline-block;
  flex: none;
  min-width: 3.2rem;
  padding: .2rem .45rem;
  border: 1px solid #0003;
  border-radius: 5px;
  box-shadow: inset 0 0 0 2px #fff7;
  color: #1d1b16;
  font-size: .85rem;
  font-weight: 700;
  text-align: center;
  white-space: nowrap;
}

.party-plaintiff { background: #f8dc72; }
.party-defense { background: #b2d6f7; }
.party-joint { background: #e6e2d8; }

.eyebrow {
  color: var(--muted-foreground);
  font: 700 .72rem var(--font-sans);
  letter-spacing: .07em;
  text-transform: uppercase;
}

.count {
  flex: none;
  min-width: 1.3rem;
  padding: 0 .35rem;
  border-radius: 1rem;
  background: var(--wash);
  font-size: .75rem;
  font-weight: 700;
  line-height: 1.3rem;
  text-align: center;
}

.count.loose { background: var(--loose); color: #2b1c00; }

dialog:not(.confirm, .palette) h2 { font-size: 1.3rem; }
dialog.confirm p { max-height: 55dvh; overflow-y: auto; white-space: pre-line; }
dl.shortcuts { display: block; columns: 15rem; column-gap: 2rem; }
dl.shortcuts > * { break-inside: avoid; }
.fields { display: grid; grid-template-columns: repeat(auto-fit, minmax(7rem, 1fr)); gap: .75rem; }
.choices { display: flex; flex-flow: row wrap; gap: .4rem; }

.choices label {
  margin: 0;
  padding: .45rem .7rem;
  border: 1px solid var(--border);
  border-radius: var(--radius);
  cursor: pointer;
}

.choices label:has(:checked) { border-color: var(--primary-text); background: var(--wash); }

.tab-bar {
  display: flex;
  flex-wrap: wrap;
  align-items: center;
  justify-content: space-between;
  gap: 0 1rem;
  padding: 0 1rem;
  border-bottom: 1px solid var(--border);
  background: var(--card);
}

.tab-bar [role="tablist"] { max-width: 100%; margin: 0; border: 0; box-shadow: none; }
.tab-bar [role="tab"] { min-height: 2.75rem; }
.screen { margin: 0; padding: 0; }
.screen tr { --row-background: var(--card); }
.screen thead th { background: var(--card); }
.strong { font-weight: 700; }

/* A long word is broken, or it would push what follows out of sight and off the paper. */
.paper, .screen .wrap, dialog.confirm p { overflow-wrap: anywhere; }

/* On a phone a row is a card, and a third of its width is too little for a limit. */
.paper td:has(.limit) { flex-basis: 100%; }

/* The widths that suit a wide screen would squeeze the descriptions on paper or a small laptop. */
@media print, (62rem <= width < 75rem) {
  .paper table { table-layout: auto !important; min-width: 0 !important; }
  .paper :is(col, th) { width: auto !important; }
  .paper td { min-width: 5.25rem; }
  /* A long limit would in turn squeeze the pages. */
  .paper td:has(.limit) { width: 55%; }
}

@media print {
  body { background: none; }
  /* The part of a row that ran over to the next sheet would have no mark. */
  .paper tr { break-inside: avoid; }
  /* Long lists of pages would leave a description so little room that ordinary words were broken. */
  .paper td:nth-child(2) { min-width: 9rem; }
  /* A question may name what the jury mustn't see, and the look would print it over the sheet. */
  .screen-only, .toasts, dialog.confirm { display: none !important; }
}

/* On a wide screen the bars stay put, and what's under them scrolls. */
@media screen and (width >= 52rem) {
  dialog:not(.confirm, .palette) { width: 40rem; max-width: none; }
  .app { display: flex; flex-direction: column; height: 100dvh; }
  .app > main { flex: 1; min-height: 0; }
  .screen { position: relative; height: 100%; overflow-y: auto; }
}
