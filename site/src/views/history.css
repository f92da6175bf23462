h3 { margin-bottom: .5rem; }
ol { margin: 0 0 0 .3rem; padding: 0; list-style: none; }

li {
  position: relative;
  display: flex;
  align-items: start;
  justify-content: space-between;
  gap: .5rem;
  padding: 0 0 .65rem 1rem;
  border-inline-start: 1px solid var(--border);
  overflow-wrap: anywhere;
}

li::before {
  content: "";
  position: absolute;
  inset: .4rem auto auto -4px;
  width: 7px;
  height: 7px;
  border-radius: 50%;
  background: var(--muted-foreground);
}

.limit { font-weight: 600; }
.note { font-style: italic; }
.void p { color: var(--muted-foreground); text-decoration: line-through; }
