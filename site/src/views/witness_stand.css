.stand p { display: grid; flex: 1 1 auto; line-height: 1.25; }
.stand .eyebrow { color: var(--brass); }
.witness { font-size: 1.05rem; font-weight: 600; overflow-wrap: anywhere; }

.present::before {
  content: "";
  display: inline-block;
  width: .55rem;
  height: .55rem;
  margin-inline-end: .4rem;
  border-radius: 50%;
  background: #6fd08a;
}
