.surroundings {
  display: grid;
  grid-template: ". above ." auto "left self right" auto ". below ." auto / 1fr 1.75fr 1fr;
  gap: 3px;
  font-size: 0.82rem;
  line-height: 1.25;
  text-align: center;
}

.above { grid-area: above; }
.below { grid-area: below; }
.left { grid-area: left; }
.right { grid-area: right; }
.side { display: grid; min-height: 1.9rem; }

#counts, .side > * { display: flex; flex-wrap: wrap; place-content: center; align-items: baseline; gap: 0 0.3rem; padding: 0.25rem; border-radius: 4px; font-size: inherit; }
#counts { grid-area: self; min-height: 3rem; margin: 0; border: 2px solid white; font-weight: 600; }
#counts span { width: 100%; font-size: 0.78rem; white-space: nowrap; }
small { font-size: inherit; color: inherit; }

button { border: 1px solid transparent; background: #45291f; color: #ffd2a6; text-align: center; }
button:hover { border-color: currentColor; }
button.failed { border: 1px dashed var(--unknown); background: #11141d; color: var(--unknown); }
button.unheated { border: 1px solid var(--ice); background: #0c2c4d; color: var(--ice); }
.stairwell { background: var(--accent); color: var(--muted-foreground); }
.side > .open { padding-inline: 0.6rem; }
.open { background: repeating-linear-gradient(135deg, #202c4d 0 2px, transparent 2px 6px); color: #cfd9f3; }
