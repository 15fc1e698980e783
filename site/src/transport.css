.transport {
  display: flex;
  flex-wrap: wrap;
  align-items: center;
  gap: 0.5rem;
}

.play { min-width: 6rem; }

.clock {
  min-width: 8.5rem;
  margin-inline-start: 0.5rem;
  font-variant-numeric: tabular-nums;
}
