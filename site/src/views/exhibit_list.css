.exhibit-list {
  display: flex;
  flex-direction: column;
  min-height: 0;
  background: var(--card);
  border-inline-end: 1px solid var(--border);
}

.tools { display: flex; gap: .5rem; padding: .75rem; border-bottom: 1px solid var(--border); }
.tools input { flex: 1; min-width: 0; }
ul { margin: 0; padding: 0; list-style: none; overflow-y: auto; }
li { display: flex; border-bottom: 1px solid var(--border); }
li:has(:checked) { background: var(--wash); }

.tick {
  display: flex;
  flex: none;
  align-items: center;
  justify-content: center;
  width: 2.5rem;
  margin: 0;
  cursor: pointer;
}

.tick input { margin: 0; }
.none { padding: 1rem; }

.exhibit-row {
  display: flex;
  align-items: start;
  gap: .75rem;
  flex: 1;
  min-width: 0;
  padding: .6rem .75rem;
  border-radius: 0;
  text-align: start;
  outline-offset: -2px;
}

.exhibit-row:hover { background: var(--muted); }
.exhibit-row[aria-current] { background: var(--wash); box-shadow: inset 4px 0 var(--primary-text); }
.about { display: grid; flex: 1; gap: .2rem; min-width: 0; }
.title { overflow: hidden; font-weight: 500; text-overflow: ellipsis; white-space: nowrap; }
small { color: var(--muted-foreground); }

.meter { display: flex; gap: 2px; height: 5px; }
.meter span { min-width: 4px; border-radius: 3px; background: var(--tone); }
.meter .is-unused { opacity: .2; }

/* On a phone the list is a strip of stickers, which leaves room for the open exhibit. */
@media (width < 52rem) {
  ul { display: flex; overflow-x: auto; }
  li { flex: none; flex-direction: column; }
  .tick { order: 1; width: auto; height: 2.25rem; }

  .exhibit-row {
    position: relative;
    flex-direction: column;
    align-items: stretch;
    gap: .35rem;
  }

  .exhibit-row[aria-current] { box-shadow: inset 0 -3px var(--primary-text); }
  .title, small { display: none; }
  .count { position: absolute; inset: .15rem .15rem auto auto; }
}
