.shelf {
  display: grid;
  grid-template-columns: repeat(4, minmax(0, 1fr));
  gap: 0.375rem;
  margin-bottom: 0.5rem;
}

.formation {
  position: relative;
  display: grid;
  grid-template: auto 1.6rem / minmax(0, 1fr);
  place-items: center;
  gap: 0;
  padding: 0.3rem 0.1rem 0.2rem;
  border: 1px solid transparent;
  border-radius: 0.5rem;
  background: var(--raised);
  font-size: 0.7rem;
  line-height: 1.1;
  text-align: center;
  white-space: normal;
}

.formation:hover:enabled { border-color: #8185bd; }
.formation:disabled { opacity: 0.45; }
.sample { width: 3.4rem; }

.fit-dot {
  display: inline-block;
  width: 0.45rem;
  height: 0.45rem;
  border-radius: 50%;
  background: var(--met);
}

.formation .fit-dot { position: absolute; top: 0.35rem; right: 0.35rem; }
