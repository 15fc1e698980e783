.stage {
  position: relative;
  grid-area: stage;
  background: radial-gradient(closest-side, #191a38, var(--night));
}

.stage > svg {
  position: absolute;
  inset: 0;
  width: 100%;
  height: 100%;
}

.tracks {
  fill: none;
  stroke: #ffffff0e;
  stroke-width: 1.5;
}

.misses { fill: none; stroke: var(--missed); }
.misses circle { stroke-width: 3; stroke-dasharray: 7 6; }
.misses line { stroke-width: 1.5; stroke-opacity: 0.45; }

.caption, .tally { position: absolute; top: 1rem; }
.caption { left: 1.25rem; display: grid; }
.caption small { color: var(--muted-foreground); }
.caption strong { font-size: 1.15rem; font-weight: 500; }
.tally { right: 1.25rem; color: var(--met); font-size: 0.82rem; }
.tally.missed { color: var(--missed); }
.fit { position: absolute; top: 2.6rem; right: 1.25rem; background: var(--missed); color: var(--night); }
.expand { position: absolute; right: 0.75rem; bottom: 0.75rem; }

@media (max-width: 56rem) {
  .caption { top: 0.5rem; left: 0.75rem; }
  .caption strong { font-size: 0.82rem; }
  .tally { top: 0.5rem; right: 0.75rem; }
  .fit { inset: auto auto 0.75rem 0.75rem; }
}
