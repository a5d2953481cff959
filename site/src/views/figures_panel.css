input { width: 100%; max-width: 5.5rem; padding-inline: 0.25rem; text-align: end; font-variant-numeric: tabular-nums; }
