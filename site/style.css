@import "stet/look";

@palette { color: #f98e3e; gray: cool }

:root {
  --font-size: 14px;
  --warm: #f9a24e;
  --ice: #86d4ff;
  --unknown: #b4bacb;
  --hot: #ff7a5c;
  --cool: #4fe0b0;
  color-scheme: dark;
}

/* The look's grays are tinted to match the night sky. */
:root, .dark {
  --background: #0a0e1c;
  --card: #121829;
  --popover: #1c243b;
  --muted: #182036;
  --secondary: #1c243b;
  --accent: #28314b;
  --border: #28314b;
  --muted-foreground: #9fabc9;
}

.page { max-width: 104rem; margin: 0 auto; padding: 1rem 1.25rem 3rem; background: none; }

.masthead, .toolbar, .scene > header {
  display: flex;
  flex-wrap: wrap;
  align-items: center;
  justify-content: space-between;
  gap: 0.5rem 1rem;
}

.masthead h1 { font-family: Georgia, "Liberation Serif", serif; font-size: 1.9rem; font-weight: 400; color: #ffe3b8; }
.masthead p { margin: 0; color: var(--muted-foreground); }
.masthead strong { color: var(--foreground); }
.toolbar { margin: 0.75rem 0; }

.segmented [aria-pressed="true"] { background: #39456b; }

.board { display: grid; grid-template-columns: minmax(0, 2.2fr) minmax(0, 1fr) minmax(0, 1.05fr); gap: 0.75rem; align-items: start; }

.charts { display: grid; gap: 0.75rem; }
.details { display: grid; grid-column: 1 / -1; grid-template-columns: repeat(auto-fit, minmax(min(28rem, 100%), 1fr)); gap: 0.75rem; }
.bills { grid-column: 1 / -1; }

.panel, .scene { padding: 0.85rem; border: 1px solid var(--border); border-radius: 12px; background: var(--card); }
.panel > * + * { margin-top: 0.6rem; }
.panel > header { display: flex; align-items: center; justify-content: space-between; gap: 0.5rem; }
.panel h2, .panel h3 { font-size: 1rem; font-weight: 600; }
.hint { font-size: 0.85rem; line-height: 1.4; color: var(--muted-foreground); }

.scene { background: linear-gradient(#0b1129, #1f2b55 70%, var(--card) 82%); }

/* These are the widths of the drawings, so that both are at one scale and their floors line up. */
.elevation { display: grid; grid-template-columns: minmax(0, 612fr) minmax(0, 180fr); }

.drawing { display: block; width: 100%; height: auto; font-size: 11px; fill: #97a3c2; user-select: none; }
.chosen-mark { fill: none; stroke: white; stroke-width: 2; pointer-events: none; }
.axis { fill: none; stroke: #4a5679; }
.brush { fill: transparent; cursor: crosshair; }
.brushed { fill: #ffffff14; stroke: #ffffff55; }
.grid { stroke: #ffffff1c; }
.median { fill: none; stroke: #e6eaf5; stroke-opacity: 0.7; stroke-width: 1.3; stroke-linejoin: round; }
.title { font-size: 13px; font-weight: 600; fill: #e6eaf5; }
