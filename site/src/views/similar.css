.tick { stroke: #66739b; stroke-opacity: 0.35; }
.peer { fill: var(--warm); fill-opacity: 0.85; stroke: var(--card); stroke-width: 0.5; }
.share { padding: 0.45rem 0.6rem; border-radius: 6px; font-size: 0.9rem; line-height: 1.35; }
.warm { background: #33211d; color: #ffd2a6; }
.cold { background: #0c2c4d; color: var(--ice); }
