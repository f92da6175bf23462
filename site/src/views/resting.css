.rest-buttons { padding-block: .4rem; }

.all-loose-ends {
  display: grid;
  gap: 1.5rem;
  max-width: 58rem;
  margin: auto;
  padding: 1.5rem var(--gutter) 4rem;
}

h2 { font-size: 1.7rem; }

h3 {
  display: flex;
  align-items: center;
  gap: .6rem;
  margin-bottom: .5rem;
  overflow-wrap: anywhere;
}

h3 button { color: inherit; font: inherit; text-align: start; white-space: normal; }
.verdict { outline: none; font-weight: 600; }
