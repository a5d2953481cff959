@import "stet/look";

@palette { color: #f98e3e; gray: cool }

:root {
  --font-size: 14px;
  --night: #0a0e1c;
  --panel: #121829;
  --line: #28314b;
  --warm: #f9a24e;
  --ice: #86d4ff;
  --unknown: #b4bacb;
  color-scheme: dark;
  background: var(--night);
}

body { background: var(--night); }

.page { max-width: 104rem; margin: 0 auto; padding: 1rem 1.25rem 3rem; background: none; }

.masthead, .toolbar, .scene > header {
  display: flex;
  flex-wrap: wrap;
  align-items: center;
  justify-content: space-between;
  gap: 0.5rem 1rem;
}

.masthead h1 { font-family: Georgia, "Liberation Serif", serif; font-size: 1.9rem; font-weight: 400; color: #ffe3b8; }
.masthead p { margin: 0; color: var(--muted-foreground); }
.masthead strong { color: var(--foreground); }
.toolbar { margin: 0.75rem 0; }

.scene {
  max-width: 50rem;
  padding: 0.75rem;
  border: 1px solid var(--line);
  border-radius: 12px;
  background: linear-gradient(#0b1129, #1f2b55 70%, var(--panel) 82%);
}

.drawing { display: block; width: 100%; height: auto; font-size: 11px; fill: #97a3c2; user-select: none; }
