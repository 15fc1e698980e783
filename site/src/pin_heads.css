.heads {
  --size: 2.875rem;
  position: relative;
  display: grid;
  place-items: center;
  height: var(--size);
  outline: none;
}

.pin {
  position: absolute;
  top: 0;
  width: var(--size);
  height: var(--size);
  min-height: 0;
  padding: 3px;
  border: 1.5px solid #565a8c;
  border-radius: 30%;
  background: var(--night);
  translate: -50%;
  cursor: grab;
  touch-action: none;
}

.pin:hover, .pin[aria-pressed="true"] { border-color: white; }
.pin[aria-pressed="true"] { box-shadow: 0 0 0 3px #ffffff38; }
.pin.missed { border-color: var(--missed); border-style: dashed; }

.miss-count {
  position: absolute;
  top: -0.5rem;
  right: -0.4rem;
  min-width: 1.1rem;
  padding: 0 0.2rem;
  border-radius: 1rem;
  background: var(--missed);
  color: var(--night);
  font-size: 0.68rem;
  font-weight: 700;
  line-height: 1.1rem;
  text-align: center;
}

.mark {
  position: absolute;
  bottom: -0.35rem;
  display: grid;
  place-items: center;
  width: 1.1rem;
  height: 1.1rem;
  border-radius: 50%;
  background: #c9d2ff;
  color: var(--night);
  font-size: 0.62rem;
}

.mark.locked { left: -0.35rem; }
.mark.dealt { right: -0.35rem; }

.stems {
  display: block;
  width: 100%;
  height: 0.875rem;
  overflow: visible;
}

.stems line { stroke: #8185bd; stroke-width: 1.5; vector-effect: non-scaling-stroke; }

@media (max-width: 1199px) {
  .heads { --size: 2.25rem; }
}
