.tick { stroke: #66739b; stroke-opacity: 0.35; }
.peer { fill: var(--warm); fill-opacity: 0.85; stroke: var(--card); stroke-width: 0.5; }
.share { padding: 0.45rem 0.6rem; border-radius: 6px; font-size: 0.9rem; line-height: 1.35; }
.warm { background: #33211d; color: #ffd2a6; }
.cold { background: #0c2c4d; color: var(--ice); }
details { font-size: 0.85rem; }
.peers { display: grid; grid-template-columns: repeat(auto-fill, minmax(7.5rem, 1fr)); margin: 0; padding: 0; list-style: none; }
.peers li { margin: 0; }
