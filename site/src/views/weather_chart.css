svg { overflow: visible; }
.band { fill: var(--warm); fill-opacity: 0.18; }
polyline { fill: none; stroke-width: 2; stroke-linejoin: round; }
polyline.lit { stroke: var(--warm); }
polyline.tower { stroke: #97a3c2; stroke-width: 1.3; stroke-dasharray: 4 3; }

.month { cursor: pointer; outline: none; text-anchor: middle; }
.month rect { fill: transparent; }
.month:hover rect, .current rect { fill: #ffffff12; }
.month:focus-visible rect { stroke: var(--ring); stroke-width: 2; }
.current { fill: white; }
.degrees { font-size: 9.5px; }
.degrees.long { font-size: 8.5px; }

.key { display: flex; flex-wrap: wrap; gap: 0 0.8rem; margin-bottom: 0; padding: 0; font-size: 0.78rem; }
.key li { display: flex; align-items: center; gap: 0.3rem; margin: 0; }
.key li::before { content: ""; width: 1rem; }
.key .lit::before { height: 0.7rem; background: linear-gradient(#f9a24e30 40%, var(--warm) 0 60%, #f9a24e30 0); }
.key .tower::before { border-top: 1.5px dashed #97a3c2; }
.key .own::before { width: 0.65rem; height: 0.65rem; border: 2px solid white; border-radius: 50%; }
