@import "stet/look";

@palette { color: #27477d; gray: warm }

:root {
  --font-heading: "Iowan Old Style", "Palatino Linotype", Georgia, "Liberation Serif", serif;
  --radius: 6px;
  --gutter: clamp(1rem, 2.2vw, 2rem);
  --brass: #d2b06a;
  --desk: light-dark(#f5f2ea, #14161b);
  --wash: light-dark(#e9eff9, #1f2a3f);
}

body { background: var(--desk); }

/* Each standing has one color, wherever it's drawn. It always has a word as well. */
.is-unused { --tone: light-dark(#6f6a62, #a39e95); }
.is-identified { --tone: light-dark(#2563a8, #82b4f0); }
.is-offered { --tone: light-dark(#a15c00, #f0b552); }
.is-reserved { --tone: light-dark(#7444b5, #c3a2f2); }
.is-conditional { --tone: light-dark(#0a7182, #5fcfe0); }
.is-admitted { --tone: light-dark(#23763a, #6fd08a); }
.is-withdrawn { --tone: light-dark(#55606e, #a9b4c2); }
.is-excluded { --tone: light-dark(#bb2d24, #f5948c); }
.is-struck { --tone: light-dark(#8f1a4d, #f08fb9); }

.standings { display: flex; flex-wrap: wrap; gap: .35rem; margin: 0; padding: 0; list-style: none; }
.standing { padding: .1rem .55rem; border-radius: .8rem; background: color-mix(in srgb, var(--tone) 11%, var(--card)); color: var(--tone); font-size: .8rem; font-weight: 600; }

.sticker { display: inline-block; flex: none; min-width: 3.2rem; padding: .2rem .45rem; border: 1px solid #0003; border-radius: 5px; box-shadow: inset 0 0 0 2px #fff7; color: #1d1b16; font-size: .85rem; font-weight: 700; text-align: center; white-space: nowrap; }
.party-plaintiff { background: #f8dc72; }
.party-defense { background: #b2d6f7; }
.party-joint { background: #e6e2d8; }

.eyebrow { color: var(--muted-foreground); font: 700 .72rem var(--font-sans); letter-spacing: .07em; text-transform: uppercase; }

/* On a wide screen the bars stay put, and what's under them scrolls. */
@media screen and (width >= 52rem) {
  .app { display: flex; flex-direction: column; height: 100dvh; }
  .app > main { position: relative; flex: 1; min-height: 0; overflow-y: auto; }
}
