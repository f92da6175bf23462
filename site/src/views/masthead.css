.masthead {
  display: flex;
  flex-wrap: wrap;
  align-items: center;
  gap: .6rem .9rem;
  padding: .7rem 1rem;
  border-bottom: 3px solid var(--brass);
  background: #16233b;
  color: #f4f1e8;
}

.seal {
  display: grid;
  place-items: center;
  width: 2.6rem;
  height: 2.6rem;
  border: 3px double var(--brass);
  border-radius: 50%;
  color: var(--brass);
  font-size: 1.15rem;
}

hgroup { flex: 1 1 10rem; min-width: 0; gap: 0; }
h1 { font-size: 1.4rem; line-height: 1.2; overflow-wrap: anywhere; }

hgroup p {
  margin: 0;
  overflow: hidden;
  color: #b9c3d6;
  font-size: .8rem;
  text-overflow: ellipsis;
  white-space: nowrap;
}

.masthead :global(button:not([role^="menuitem"])) { background: #fff2; color: inherit; }
.masthead :global(button:not([role^="menuitem"]):hover) { background: #fff4; }

@media (width < 52rem) {
  .masthead :global(.stand) { flex-basis: 100%; order: 1; }
}
