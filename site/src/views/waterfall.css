.waterfall { display: block; font-variant-numeric: tabular-nums; }

.waterfall > div { position: relative; display: flex; justify-content: space-between; gap: 0.5rem; padding: 0.15rem 0 0.5rem; }
.waterfall > div::before, .waterfall > div::after { content: ""; position: absolute; bottom: 0.1rem; height: 5px; border-radius: 2px; }
.waterfall > div::before { inset-inline: 0; background: var(--muted); }

.waterfall > div::after {
  left: min(var(--left), 100% - 2px);
  width: max(var(--width), 2px);
  background: var(--tone);
  transition: left 0.3s, width 0.3s;
}

dt, dd { margin: 0; font-size: 0.93rem; font-weight: inherit; color: inherit; }
dd { white-space: nowrap; }

.basic { --tone: #66739b; color: var(--muted-foreground); }
.position { --tone: var(--warm); }
.neighbor { --tone: var(--ice); }
.excess { --tone: var(--hot); }
.saving { --tone: var(--cool); }
.total { --tone: #e6eaf5; margin-bottom: 0.3rem; font-weight: 700; }
