.legend, .legend li { display: flex; align-items: center; gap: 0.3rem; }
.legend { flex-wrap: wrap; gap: 0.25rem 0.7rem; margin: 0; padding: 0; font-size: 0.75rem; color: var(--muted-foreground); }
.legend .drawing { width: 2rem; }
.ramp { width: 5rem; border-radius: 2px; shape-rendering: crispEdges; }

/* There's room for two lines, so that the charts below don't shift in the middle of a drag. */
.selection { display: flex; align-items: center; gap: 0.6rem; min-height: 2.4rem; font-size: 0.9rem; }
.selection p { margin: 0; line-height: 1.2rem; }
.selection button { flex: none; }
