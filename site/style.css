@import "stet/look";

@palette { color: #8f8cff; buttons: ink }

:root {
  --night: #0a0b16;
  --panel: #11121f;
  --raised: #1b1d30;
  --rule: #272a40;
  --met: #64e8b0;
  --missed: #ffb454;
}

/* Stet's parts take the page's own night colors. */
:root, .page {
  --background: var(--night);
  --card: var(--panel);
  --popover: var(--raised);
  --secondary: var(--rule);
  --muted: var(--raised);
}

body, .page { background: var(--night); }

.masthead {
  display: flex;
  align-items: center;
  gap: 1rem;
  height: 3.25rem;
  padding: 0 1.25rem;
  border-bottom: 1px solid var(--rule);
}

h1, h2, p { margin: 0; }

.masthead h1 { font-size: 1.15rem; white-space: nowrap; }
.actions { display: flex; gap: 0.25rem; margin-inline-start: auto; }

.earlier { max-width: min(22rem, 85vw); }
.earlier .hint { padding: 0.25rem 0.5rem; }
.earlier button { height: auto; white-space: normal; }

.desk {
  display: grid;
  grid-template: "stage side" minmax(0, 1fr) "time side" auto / minmax(0, 1fr) 22rem;
  height: calc(100dvh - 3.25rem);
  min-height: 36rem;
  border-bottom: 1px solid var(--rule);
}

.desk:has(.stage.expanded) { grid-template: "stage" calc(100dvh - 3.25rem) / 1fr; min-height: 0; }
.desk:has(.stage.expanded) > :not(.stage) { display: none; }

.time {
  grid-area: time;
  padding: 0.75rem 1.25rem;
  border-top: 1px solid var(--rule);
  background: var(--panel);
}

.sidebar {
  grid-area: side;
  padding: 0.5rem 1rem 1rem;
  overflow-y: auto;
  border-left: 1px solid var(--rule);
  background: var(--panel);
}

.sidebar [role="tabpanel"] { padding-top: 0.75rem; }

.chapter { max-width: 100rem; margin: 0 auto; padding: 2rem 1.25rem; }

.chapter > header {
  display: flex;
  flex-wrap: wrap;
  align-items: end;
  justify-content: space-between;
  gap: 0.75rem;
  margin-bottom: 1rem;
}

.hint { color: var(--muted-foreground); font-size: 0.78rem; }

@media (max-width: 72rem) {
  .masthead > p { display: none; }
}

@media (max-width: 56rem) {
  .desk {
    grid-template: "stage" min(100vw, 60vh) "time" auto "side" auto / minmax(0, 1fr);
    height: auto;
  }

  .masthead, .time, .chapter { padding-inline: 0.75rem; }
  .masthead, .actions { gap: 0; }
  .sidebar { border-left: none; }

  /* Buttons are larger on a touch screen, so it's the title that gives way. */
  .masthead h1 { white-space: normal; }
  .actions { flex: none; }
}
