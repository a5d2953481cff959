section { min-height: 15.4rem; outline: none; }
.runs { max-height: 11.2rem; margin-inline: -0.35rem; padding: 0; overflow-y: auto; list-style: none; }
li { margin: 0; }

li button {
  display: grid;
  grid-template: "rank place place figure" "rank cost history history" / auto 1fr auto auto;
  align-items: center;
  gap: 0.1rem 0.5rem;
  width: 100%;
  padding: 0.35rem;
  border-radius: 6px;
  text-align: start;
  outline-offset: -2px;
}

li button:hover { background: var(--accent); }
.rank { grid-area: rank; width: 1.4rem; border-radius: 50%; background: #ffe3b8; color: #141a2c; font-weight: 700; line-height: 1.4rem; text-align: center; }
.place { grid-area: place; font-weight: 600; }
b { grid-area: figure; color: var(--hot); }
small { grid-area: cost; color: var(--muted-foreground); }
.passed-over { grid-column: 2 / -1; color: var(--muted-foreground); font-size: 0.8rem; line-height: 1.25; }

.history { grid-area: history; display: flex; gap: 1px; font-size: 0.62rem; line-height: 0.95rem; text-align: center; }
.history span { width: 0.8rem; border-radius: 2px; }
.history .bright { color: #141a2c; }
