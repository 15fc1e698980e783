.inspector {
  display: grid;
  gap: 0.625rem;
  margin-top: 0.875rem;
  padding-top: 0.75rem;
  border-top: 1px solid var(--rule);
  outline: none;
}

h2 { margin-inline-end: auto; font-size: 1rem; }

header, .controls, .turn, .deal {
  display: flex;
  align-items: center;
  justify-content: space-between;
}

.picker { display: grid; grid-template-columns: 5rem 1fr; align-items: center; }
.controls { align-items: end; }
.controls label { width: 5rem; }
.turn output { width: 2.75rem; text-align: center; font-variant-numeric: tabular-nums; }
.controls [aria-pressed="false"] { background: var(--secondary); }

ol {
  display: grid;
  gap: 0.5rem;
  margin: 0;
  padding-left: 1.2rem;
  color: var(--muted-foreground);
}
