.hoop {
  fill-opacity: 0.16;
  stroke-width: var(--hoop-stroke, 4.5);
}

/* Petals overlap many deep, so each is fainter. */
.layout-petals .hoop {
  fill-opacity: 0.045;
  stroke-width: calc(var(--hoop-stroke, 4.5) * 0.6px);
}

.thread {
  fill: none;
  stroke: #c9d2ff;
  stroke-opacity: 0.25;
  stroke-width: calc(var(--hoop-stroke, 4.5) * 0.35px);
  stroke-linejoin: round;
}

.thumbnail {
  display: block;
  width: 100%;
  height: auto;
}

.emblem {
  --hoop-stroke: 28;
  display: block;
  width: 100%;
}
