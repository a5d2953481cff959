.wall { fill: transparent; }
.glass { transition: fill 0.35s; }
.frame { fill: none; stroke: #141a2c; stroke-opacity: 0.35; }
.unheated { fill: #0c2c4d; stroke: var(--ice); }
.snowflake { stroke: var(--ice); stroke-width: 1.3; stroke-linecap: round; }
.failed { fill: #11141d; stroke: var(--unknown); stroke-dasharray: 2 2; }
.question { fill: var(--unknown); font-weight: 700; text-anchor: middle; }
.partly-unheated { fill: var(--ice); stroke: #141a2c; }
.partly-failed { fill: #11141d; stroke: var(--unknown); }

.home { cursor: pointer; outline: none; transition: opacity 0.2s; }
.unlit:not(:hover, :focus-visible) { opacity: 0.2; }
.home:hover .wall { fill: #8794ba; }
.home:focus-visible .wall { fill: white; }
.outline { fill: none; stroke: white; stroke-width: 2.5; pointer-events: none; filter: drop-shadow(0 0 3px black); }
.pinned { stroke: var(--cool); stroke-dasharray: 5 3; }

.run { pointer-events: none; }
.run rect { fill: none; stroke: #ffe3b8; stroke-width: 1.5; filter: drop-shadow(0 0 6px var(--hot)); }
.run circle { fill: #ffe3b8; }
.run text { fill: #141a2c; font-weight: 700; text-anchor: middle; }
