svg { overflow: visible; }
.wing { cursor: pointer; outline: none; }
.wing rect { fill: #ffffff08; stroke: transparent; }
.wing:hover rect { fill: #ffffff12; }
.wing[aria-pressed="true"] rect { fill: #ffffff14; stroke: #ffffff77; }
.wing:focus-visible rect { stroke: var(--ring); stroke-width: 2; }
.figure { font-size: 13px; fill: #e6eaf5; }
