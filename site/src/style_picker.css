.style-picker {
  display: flex;
  flex-wrap: wrap;
  align-items: center;
  gap: 0.5rem 0.875rem;
  margin-inline-start: auto;
}

.swatches { display: flex; gap: 0.3rem; }

.swatch {
  width: 1.5rem;
  min-width: 0;
  height: 1.5rem;
  min-height: 0;
  border: 2px solid var(--panel);
  border-radius: 50%;
  background: linear-gradient(135deg, var(--hues)) border-box;
}

.swatch[aria-pressed="true"] { box-shadow: 0 0 0 1.5px white; }
.of-aurora { --hues: #64f7ae, #6964f7, #f764a1; }
.of-ember { --hues: #f7eb64, #f77c64, #f764ba; }
.of-glacier { --hues: #64f7d2, #64c6f7, #6470f7; }

@media (max-width: 44rem) {
  .style-picker { width: 100%; justify-content: space-between; column-gap: 0.25rem; }
}
