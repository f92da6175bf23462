.minute-book {
  display: grid;
  grid-template-columns: minmax(0, 1fr);
  gap: 1rem;
  max-width: 78rem;
  margin: 1.5rem auto 4rem;
  padding: 1.5rem var(--gutter);
  border: 1px solid var(--border);
  background: var(--card);
}

h2 { font-size: 1.7rem; }
.void { color: var(--muted-foreground); text-decoration: line-through; }
.together { margin-inline-start: .6rem; }

/* At their usual least width, the three columns that wrap wouldn't fit a small laptop. */
@media (width < 75rem) {
  .minute-book :global(.wrap) { min-width: 6.5rem; }
}
