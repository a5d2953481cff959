.moon { fill: #e9eefc; filter: drop-shadow(0 0 12px #b9c8ff); }
.far { fill: #1a2446; }
.near { fill: #131b35; }
.stars { stroke: #b9c8ff; stroke-width: 2; stroke-linecap: round; opacity: 0.6; }
.lamp { stroke: #8fd8ff; stroke-width: 2; opacity: 0.7; }
.concrete { fill: #222a41; shape-rendering: crispEdges; }
.parapet { fill: #aab8d6; shape-rendering: crispEdges; }
.stairwell { fill: #2f3853; }
.stair-lights { stroke: #55638a; stroke-width: 4; stroke-dasharray: 8 13; }
.street { stroke: #aab8d6; stroke-width: 2; }
text { text-anchor: middle; }
