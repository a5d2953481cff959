@import "stet/look";

@palette { color: #f98e3e; gray: cool }

:root {
  --font-size: 14px;
  --warm: #f9a24e;
  --ice: #86d4ff;
  --unknown: #b4bacb;
  --hot: #ff7a5c;
  --cool: #4fe0b0;
  color-scheme: dark;
}

/* The look's grays are tinted to match the night sky. Its light colors are only used on paper. */
:root {
  --background: light-dark(white, #0a0e1c);
  --card: light-dark(white, #121829);
  --popover: light-dark(white, #1c243b);
  --muted: light-dark(#f5f6fa, #182036);
  --secondary: light-dark(#f0f2f7, #1c243b);
  --accent: light-dark(#e8ebf2, #242d46);
  --border: light-dark(#d9dde8, #28314b);
  --muted-foreground: light-dark(#525b73, #9fabc9);
}

.page { max-width: 104rem; margin: 0 auto; padding: 1rem 1.25rem 3rem; background: none; }

.masthead, .toolbar, .scene > header {
  display: flex;
  flex-wrap: wrap;
  align-items: center;
  justify-content: space-between;
  gap: 0.5rem 1rem;
}

.masthead h1 { font-family: Georgia, "Liberation Serif", serif; font-size: 1.9rem; font-weight: 400; color: #ffe3b8; }
.masthead p { margin: 0; color: var(--muted-foreground); }
.masthead strong { color: var(--foreground); }
.toolbar { margin: 0.75rem 0; }

.segmented [aria-pressed="true"] { background: #39456b; }

/* These are here, and not in controls.css, so that the phone layout below can override them. */
.periods { flex-wrap: wrap; max-width: 100%; }
.periods button { gap: 0.35rem; white-space: nowrap; }
.periods small { color: var(--muted-foreground); font-weight: 400; }

.board {
  display: grid;
  grid-template:
    "scene charts home"
    "details details home"
    "bills bills home" 1fr
    / minmax(0, 2.25fr) minmax(0, 1fr) minmax(19.5rem, 1.05fr);
  gap: 0.75rem;
}

.scene { grid-area: scene; }
.charts { grid-area: charts; }
.details { grid-area: details; }
.bills { grid-area: bills; min-width: 0; --background: var(--card); }
.homes :is(th, td):last-child { padding-inline-end: 0.75rem; }
.charts, .details { display: grid; gap: 0.75rem; }
.details { grid-template-columns: repeat(auto-fit, minmax(min(28rem, 100%), 1fr)); }
.method { grid-column: 1 / -1; }

/* The explanation stays in view while the rest scrolls. */
.home-panel { grid-area: home; position: sticky; top: 0.75rem; align-self: start; max-height: calc(100dvh - 1.5rem); overflow-y: auto; }

.panel, .scene { padding: 0.85rem; border: 1px solid var(--border); border-radius: 12px; background: var(--card); }
.panel > * + * { margin-top: 0.6rem; }
.panel > header { display: flex; align-items: center; justify-content: space-between; gap: 0.5rem; }
.panel h2, .panel h3 { font-size: 1rem; font-weight: 600; }
.hint { font-size: 0.85rem; line-height: 1.4; color: var(--muted-foreground); }

.scene {
  display: grid;
  align-content: space-between;
  gap: 0.4rem;
  overflow: hidden;
  background: linear-gradient(#0b1129, #1f2b55 68%, var(--card) 80%);
}

/* These are the widths of the drawings, so that both are at one scale and their floors line up. */
.elevation { display: grid; grid-template-columns: minmax(0, 612fr) minmax(0, 180fr); }
.elevation .drawing { font-size: 12px; }

/* Only the phone layout shows this button. The look's narrow-only would switch at another width. */
.jump { display: none; }

/* These are shared by the facade and the charts. */
.drawing { display: block; width: 100%; height: auto; font-size: 11px; fill: #97a3c2; user-select: none; }
.chosen-mark { fill: none; stroke: white; stroke-width: 2; pointer-events: none; }
.axis { fill: none; stroke: #4a5679; }
.brush { fill: transparent; cursor: crosshair; }
.brushed { fill: #ffffff14; stroke: #ffffff55; }
.grid { stroke: #ffffff1c; }
.median { fill: none; stroke: #e6eaf5; stroke-opacity: 0.7; stroke-width: 1.3; stroke-linejoin: round; }
.title { font-size: 14px; font-weight: 600; fill: #e6eaf5; }

@media (max-width: 1200px) {
  .board { grid-template: "scene home" "charts home" "details home" "bills home" 1fr / minmax(0, 1fr) 20rem; }
  .charts { display: flex; flex-wrap: wrap; }
  .charts > * { flex: 1 1 16rem; }
  #weather-chart { max-width: 26rem; margin-inline: auto; }
}

/* This is all of the phone layout's CSS. Its width is in one other place, `phone_layout` in
   src/views/homes_table.stet, so change both. src/app.tests checks that they switch together.

   The facade takes the whole width, and the chart of floors goes beside its slider. */
@media (max-width: 760px) {
  .page { padding-inline: 0.6rem; }
  .periods { display: flex; width: 100%; }
  .periods button { flex: 1; flex-direction: column; gap: 0; height: auto; padding: 0.3rem 0; white-space: normal; line-height: 1.2; }
  .periods .partial { flex: 1 0 100%; flex-direction: row; gap: 0.35rem; }
  .board { grid-template: "scene" "home" "charts" "details" "bills" / minmax(0, 1fr); }
  .home-panel { position: static; max-height: none; }
  .scene { padding-inline: 0.5rem; background: linear-gradient(#0b1129, #1f2b55 42%, var(--card) 52%); }
  .elevation { grid-template-columns: 7.5rem minmax(0, 1fr); column-gap: 1rem; }
  .elevation .drawing { font-size: 14px; }
  #facade { grid-area: 1 / 1 / auto / -1; }
  #wing-chart, .jump { grid-column: 1 / -1; }
  .jump { display: flex; grid-row: 2; margin-block: 0.4rem 0.8rem; }
  #wing-chart { grid-row: 3; }
}

@media (prefers-reduced-motion: reduce) {
  *, ::after { transition: none !important; }
}
