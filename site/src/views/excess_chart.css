/* The slider's thumbs point with their inner edges, so the bars are inset by a thumb. */
.plot { margin-inline: 16px; }
.plot + :global(div) { margin-top: 0; }
svg { touch-action: pan-y; overflow: visible; }
.unlit { fill: #222a41; }
.lit { filter: brightness(1.25); }
