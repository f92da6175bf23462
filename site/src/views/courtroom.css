.courtroom { display: grid; grid-template-columns: minmax(0, 1fr); }

article {
  display: flex;
  flex-direction: column;
  gap: 1rem;
  padding: 1.25rem var(--gutter) 4rem;
  outline: none;
}

header { display: flex; flex-wrap: wrap; align-items: center; gap: 1rem; }
header :global(.sticker) { padding: .45rem .8rem; font-size: 1.3rem; rotate: -2deg; }
hgroup { flex: 1 1 14rem; min-width: 0; overflow-wrap: anywhere; }
h2 { font-size: 1.5rem; line-height: 1.15; }
h3 { margin-bottom: .5rem; }

.members { display: flex; flex-wrap: wrap; gap: .35rem; }
.remarks { display: grid; gap: .35rem; overflow-wrap: anywhere; }
.members, .remarks { flex: none; max-height: 9rem; overflow-y: auto; }

.below {
  display: grid;
  grid-template-columns: repeat(auto-fit, minmax(min(22rem, 100%), 1fr));
  align-items: start;
  gap: 1.25rem 2rem;
  margin-top: .4rem;
}

@media screen and (width >= 52rem) {
  .courtroom {
    grid-template-columns: clamp(17rem, 27vw, 24rem) minmax(0, 1fr);
    grid-template-rows: minmax(0, 1fr);
    height: 100%;
  }

  article { position: relative; overflow-y: auto; }
}

.row > :global(button:not(.primary)) { border: 1px solid var(--border); background: var(--card); }
.empty .row { margin-top: .75rem; }
