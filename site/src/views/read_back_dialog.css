.read-back { display: grid; gap: .5rem; outline-offset: 4px; overflow-wrap: anywhere; }
.said { font-size: 1.1rem; font-weight: 700; }
h3 { margin-top: .75rem; }
ul { display: grid; gap: .35rem; margin: 0; padding: 0; list-style: none; }
li { display: flex; align-items: baseline; gap: .6rem; }
li b { font-weight: 600; }
li .muted { flex: 1 1 0; min-width: 5rem; }

/* However long it is, the buttons stay in sight, and clear of the last entry's Undo. */
@media screen {
  .read-back { max-height: max(7rem, 100dvh - 20rem); overflow-y: auto; }
}
