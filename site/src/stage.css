.stage {
  position: relative;
  grid-area: stage;
  background: radial-gradient(closest-side, #191a38, var(--night));
}

.stage > svg {
  position: absolute;
  inset: 0;
  width: 100%;
  height: 100%;
}

.tracks {
  fill: none;
  stroke: #ffffff0e;
  stroke-width: 1.5;
}
