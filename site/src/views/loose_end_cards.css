ul { display: grid; gap: .5rem; margin: 0; padding: 0; list-style: none; outline: none; }

li {
  display: flex;
  flex-wrap: wrap;
  align-items: center;
  justify-content: space-between;
  gap: .5rem 1rem;
  padding: .65rem .8rem;
  border: 1px solid var(--border);
  border-inline-start: 4px solid var(--loose);
  border-radius: var(--radius);
  background: var(--card);
}

.matter { flex: 1 1 18rem; overflow-wrap: anywhere; }
.matter b { font-weight: 600; }
.answers { display: flex; flex-wrap: wrap; gap: .35rem; }

@media print {
  .answers { display: none; }
}
