.pad { display: flex; flex-wrap: wrap; gap: .75rem; }

section {
  padding: .4rem .7rem .7rem;
  border: 1px solid var(--border);
  border-radius: 10px;
  background: var(--card);
}

.counsel { flex: 4 1 24rem; }
.bench { flex: 5 1 32rem; }

header {
  display: flex;
  align-items: center;
  justify-content: space-between;
  min-height: 2.2rem;
  margin-bottom: .35rem;
}

.taps { display: flex; flex-wrap: wrap; gap: .4rem; }

.tap {
  position: relative;
  display: flex;
  flex: 1 1 4.5rem;
  flex-direction: column;
  justify-content: center;
  gap: .1rem;
  height: auto;
  min-height: 4rem;
  padding: .75rem .3rem .3rem;
  border: 1px solid color-mix(in srgb, var(--tone) 50%, transparent);
  border-bottom-width: 3px;
  background: color-mix(in srgb, var(--tone) 8%, var(--card));
  color: var(--tone);
}

.tap:hover:enabled { background: color-mix(in srgb, var(--tone) 17%, var(--card)); }
.tap:disabled { --tone: var(--muted-foreground); }
.tap b { white-space: nowrap; }
.tap small { color: var(--foreground); font-weight: 400; white-space: normal; }
.key { position: absolute; inset: .2rem .3rem auto auto; font-size: .62rem; line-height: 1; }

@media (pointer: coarse), (width < 52rem) {
  .key { display: none; }
}
