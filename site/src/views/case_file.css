.notice {
  display: flex;
  flex-wrap: wrap;
  justify-content: center;
  gap: 0 .6rem;
  padding: .35rem 1rem;
  background: var(--wash);
  font-size: .85rem;
}

.notice button { color: inherit; font: inherit; font-weight: 700; text-decoration: underline; }
.grave { background: #a32119; color: #fff; }
