.timeline { margin: 0.875rem 1.25rem 0; }

.track {
  position: relative;
  border-bottom: 1px solid var(--rule);
}

.track:has(:focus-visible) {
  outline: 2px solid var(--ring);
  outline-offset: 5px;
}

.track svg {
  display: block;
  width: 100%;
  overflow: visible;
}

.fits { height: 0.45rem; margin-bottom: 0.2rem; background: var(--raised); fill: var(--met); }
.order-bars { height: 2.25rem; fill: #41446e; }
.order-bars .perfect { fill: #9d9bff; }

.playhead {
  position: absolute;
  top: -0.3rem;
  bottom: -0.3rem;
  width: 2px;
  margin-left: -1px;
  background: white;
  box-shadow: 0 0 8px white;
}

/* The slider is unseen, and lies over the track so that each of its steps is on a beat. */
.track input {
  position: absolute;
  inset: 0 auto 0 -8px;
  width: calc(100% * 119 / 120 + 16px);
  max-width: none;
  height: 100%;
  margin: 0;
  opacity: 0;
  cursor: ew-resize;
}

.ruler {
  display: flex;
  justify-content: space-between;
  margin-top: 0.3rem;
}

.ruler span {
  display: flex;
  justify-content: center;
  width: 0;
}

.ruler, .legend { color: var(--muted-foreground); font-size: 0.72rem; }

.legend {
  display: flex;
  flex-wrap: wrap;
  gap: 0 1.25rem;
  margin-top: 0.3rem;
}

.legend span::before {
  content: "";
  display: inline-block;
  width: 0.5rem;
  height: 0.5rem;
  margin-right: 0.4rem;
  background: var(--swatch);
}

.of-fits { --swatch: var(--met); }
.of-order { --swatch: #9d9bff; }
