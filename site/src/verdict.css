.verdict {
  --tone: var(--met);
  display: grid;
  gap: 0.35rem;
  padding: 0.6rem 0.75rem;
  border-radius: 0.5rem;
  background: color-mix(in srgb, var(--tone) 10%, transparent);
  font-size: 0.82rem;
}

.verdict.missed { --tone: var(--missed); }
.verdict strong { color: var(--tone); }
.remedies { display: flex; flex-wrap: wrap; gap: 0.375rem; }
