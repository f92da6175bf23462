.limit { margin-top: .2rem; font-style: italic; white-space: pre-wrap; }
.total { font: 700 1.1rem var(--font-heading); text-align: end; }

.signatures {
  display: grid;
  grid-template-columns: repeat(auto-fit, minmax(8rem, 1fr));
  gap: 0 1.5rem;
  break-inside: avoid;
}

.signatures span {
  margin-top: 2.75rem;
  padding-top: .3rem;
  border-top: 1px solid;
  color: var(--muted-foreground);
  font-size: .8rem;
}

.withheld > p { margin-bottom: .6rem; }

.withheld-row {
  display: grid;
  grid-template-columns: minmax(4.4rem, auto) 1fr;
  place-items: start;
  gap: .5rem;
  padding: .5rem 0;
  border-top: 1px solid var(--border);
}

.withheld-row small { display: block; margin-top: .2rem; font-weight: 600; }
