dl { display: grid; grid-template-columns: auto 1fr; gap: 0.55rem 1rem; font-size: 0.93rem; line-height: 1.45; }
dt { margin: 0; font-size: inherit; font-weight: 600; color: var(--foreground); }
dd { margin: 0; color: var(--muted-foreground); }

@media (max-width: 520px) {
  dl { grid-template-columns: 1fr; gap: 0; }
  dd { margin-bottom: 0.5rem; }
}
