.frames {
  display: grid;
  grid-template-columns: repeat(6, minmax(0, 1fr));
  gap: 0.625rem;
}

.frame {
  --hoop-stroke: 9;
  display: grid;
  grid-template-columns: minmax(0, 1fr);
  align-content: start;
  gap: 0.15rem;
  padding: 0.625rem;
  border: 1px solid var(--rule);
  border-radius: 0.5rem;
  background: var(--panel);
  text-align: start;
}

.frame:hover { border-color: #8185bd; }
.figure { margin-top: 0.4rem; font-weight: 600; }
.pinned { color: var(--met); font-size: 0.78rem; }

.details {
  display: flex;
  flex-wrap: wrap;
  justify-content: space-between;
  gap: 0 0.5rem;
  color: var(--muted-foreground);
  font-size: 0.72rem;
}

@media (max-width: 72rem) {
  .frames { grid-template-columns: repeat(4, minmax(0, 1fr)); }
}

@media (max-width: 44rem) {
  .frames { grid-template-columns: repeat(2, minmax(0, 1fr)); }
  .details { flex-direction: column; }
}
