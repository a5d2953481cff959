.periods { flex-wrap: wrap; max-width: 100%; }
.periods button { gap: 0.35rem; white-space: nowrap; }
.periods small { color: var(--muted-foreground); font-weight: 400; }

.legend, .legend li { display: flex; align-items: center; gap: 0.3rem; }
.legend { flex-wrap: wrap; gap: 0.25rem 0.7rem; margin: 0; padding: 0; font-size: 0.75rem; color: var(--muted-foreground); }
.legend .drawing { width: 2rem; }
.ramp { width: 5rem; border-radius: 2px; shape-rendering: crispEdges; }

/* There's room for two lines, so that the charts below don't shift in the middle of a drag. */
.selection { display: flex; align-items: center; gap: 0.6rem; min-height: 2.4rem; font-size: 0.9rem; }
.selection p { margin: 0; line-height: 1.2rem; }
.selection button { flex: none; }

@media (max-width: 760px) {
  .periods { display: flex; width: 100%; }
  .periods button { flex: 1; flex-direction: column; gap: 0; height: auto; padding: 0.3rem 0; white-space: normal; line-height: 1.2; }
  .periods .partial { flex: 1 0 100%; flex-direction: row; gap: 0.35rem; }
}
