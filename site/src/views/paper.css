.document {
  display: grid;
  grid-template-columns: minmax(0, 1fr);
  align-items: start;
  justify-content: center;
  gap: 1.5rem;
}

.paper { display: grid; grid-template-columns: minmax(0, 1fr); gap: 1.25rem; }

header {
  padding-bottom: 1rem;
  border-bottom: 4px double var(--foreground);
  text-align: center;
}

.case { margin: .35rem 0 .15rem; font: italic 1.3rem var(--font-heading); }
h2 { margin: .9rem 0 0; font-size: 1.7rem; }
.as-of { font-size: .8rem; text-align: center; }
aside { display: grid; gap: 1rem; }

@media screen {
  .document { padding: 1.5rem var(--gutter) 4rem; }

  .paper {
    padding: clamp(1rem, 3.5vw, 3rem);
    border: 1px solid var(--border);
    background: var(--card);
    box-shadow: 0 8px 24px -12px #0004;
  }
}

@media screen and (width >= 62rem) {
  .document { grid-template-columns: minmax(0, 58rem) 20rem; }
}

@media print {
  .document, .paper { display: block; }
  .paper > :global(*) { margin-bottom: 1.25rem; }
}
