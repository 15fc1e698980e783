.settings { display: grid; gap: 1.25rem; padding-top: 0.25rem; }
.setting { display: grid; gap: 0.3rem; }
.setting input { width: 100%; }
.reading { display: flex; justify-content: space-between; font-weight: 600; }
.reading output { font-weight: 400; font-variant-numeric: tabular-nums; }
.segmented { width: 100%; }
.segmented button { flex: auto; padding-inline: 0.4rem; font-size: 0.82rem; }
