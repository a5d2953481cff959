ul { padding: 0; list-style: none; }
.rates { display: grid; grid-template-columns: auto minmax(2rem, 1fr) auto auto; gap: 0.5rem 0.7rem; font-variant-numeric: tabular-nums; }
.rates li { display: grid; grid-column: 1 / -1; grid-template-columns: subgrid; align-items: center; min-height: 2rem; margin: 0; }
.rates b, .rates small { text-align: end; white-space: nowrap; }
.rates small { color: var(--muted-foreground); }
.rates small span { display: block; line-height: 1.15; }

.track { position: relative; height: 0.7rem; border-radius: 3px; background: var(--muted); }
.estimate { display: block; height: 100%; border-radius: 3px; background: var(--warm); transition: width 0.3s; }
.neighbor .estimate { background: var(--ice); }
.truth { position: absolute; inset-block: -3px; width: 2px; margin-left: -1px; background: white; box-shadow: 0 0 0 1px var(--card); }

.faults { padding: 0.5rem 0.7rem; border-radius: 6px; background: var(--muted); font-size: 0.9rem; }

@media (max-width: 520px) {
  .rates { grid-template-columns: 1fr auto; }
  .rates li { row-gap: 0; }
  .rates b { grid-area: 1 / 2; }
  .rates small span { display: inline; }
}
