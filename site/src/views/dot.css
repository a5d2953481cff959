.dot { stroke: #ffffff45; stroke-width: 0.6; pointer-events: none; transition: cx 0.4s, cy 0.4s, fill 0.4s, opacity 0.2s; }
.faded { opacity: 0.15; }
