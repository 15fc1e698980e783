.fit-bar {
  display: flex;
  flex-wrap: wrap;
  align-items: center;
  gap: 0.5rem 1rem;
  margin-bottom: 0.75rem;
  padding: 0.6rem 0.75rem;
  border-radius: 0.5rem;
  outline: none;
  background: var(--raised);
  font-size: 0.82rem;
}

.fit-bar [role="status"] { flex: 1 1 16rem; }
.fit-bar strong { color: var(--met); }
.fit-bar strong.missed { color: var(--missed); }
.spinner { margin-inline-end: 0.5rem; vertical-align: middle; }

ul {
  columns: 26rem;
  margin: 0.2rem 0 0;
  padding: 0;
  list-style: inside;
}

li { margin: 0; }
