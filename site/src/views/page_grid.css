.chooser { display: flex; flex-wrap: wrap; align-items: center; gap: .35rem .6rem; }
.chooser input { width: 11.5rem; }
.chooser :global(.standings) { margin-inline-start: auto; }
.chooser small { flex-basis: 100%; }

.sheets {
  display: grid;
  flex: none;
  grid-template-columns: repeat(auto-fill, minmax(4.15rem, 1fr));
  gap: .55rem;
  max-height: 15rem;
  margin: -.4rem;
  padding: .4rem;
  overflow-y: auto;
}

.leaf {
  display: flex;
  flex-direction: column;
  align-items: stretch;
  gap: 0;
  height: 5.6rem;
  padding: 0;
  overflow: hidden;
  border: 1px solid color-mix(in srgb, var(--tone) 55%, transparent);
  border-radius: 3px 12px 3px 3px;
  background: var(--paper);
  box-shadow: 0 1px 2px #0002;
  user-select: none;
  transition: translate .1s;
}

.leaf:hover { translate: 0 -2px; }
.leaf[aria-pressed="true"] { box-shadow: 0 0 0 2px var(--desk), 0 0 0 5px var(--primary-text); }
.leaf b { padding: .2rem .5rem 0; font: 700 1rem var(--font-heading); text-align: start; }
.leaf[aria-pressed="true"] b::after { content: " ✓"; color: var(--primary-text); }

.lines {
  flex: 1;
  margin: .25rem .5rem .3rem;
  background: var(--marks, none), repeating-linear-gradient(#8884 0 2px, transparent 2px 8px);
}

.redacted {
  --marks: linear-gradient(#000, #000) 0 6px / 70% 6px no-repeat, linear-gradient(#000, #000) 100% 22px / 55% 6px no-repeat;
}

.is-excluded, .is-struck {
  background-image: linear-gradient(to top left, transparent calc(50% - 1px), var(--tone) 50%, transparent calc(50% + 1px));
}

.stamp {
  padding: .15rem 0;
  background: color-mix(in srgb, var(--tone) 13%, var(--card));
  color: var(--tone);
  font-size: .68rem;
  font-weight: 700;
  text-align: center;
}

/* Only a page that the jury may have gets a solid stamp. */
.is-admitted .stamp { background: var(--tone); color: var(--card); }

.compact .leaf { height: 3.9rem; }

@media (width < 52rem) {
  .leaf { height: 4.2rem; }
  .chooser :global(.standings) { order: -1; flex-basis: 100%; margin-bottom: .5rem; }
}
