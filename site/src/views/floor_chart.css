svg { touch-action: none; overflow: visible; text-anchor: middle; }
.floor-slider { align-self: center; min-width: 0; text-align: center; }
.floor-slider p { font-size: 0.78rem; }
