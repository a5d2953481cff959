input { width: 100%; max-width: 5.5rem; padding-inline: 0.25rem; text-align: end; font-variant-numeric: tabular-nums; }

/* This leaves room for a phone whose digits are wider than most. */
@media (max-width: 520px) {
  input { padding-inline: 0.15rem; }
}
