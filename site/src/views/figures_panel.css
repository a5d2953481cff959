/* data_table draws the table, so its parts are :global. The headings wrap, so that it fits a phone. */
.figures :global(table) { table-layout: fixed; width: 100%; min-width: 0; }
.figures :global(:is(th, td)) { height: auto; padding-block: 0.3rem; white-space: normal; }
.figures :global(th) { vertical-align: bottom; line-height: 1.25; }
.figures :global(th *) { white-space: normal; }
input { width: 100%; max-width: 5.5rem; text-align: end; font-variant-numeric: tabular-nums; }

/* Just one of these two applies. The columns are the month, °C, days, standing charge and price. */
@media not (max-width: 520px) {
  .figures :global(:is(th, td)) { padding-inline: 0.25rem; }
  .figures :global(:is(th, td):first-child) { width: 3.6rem; padding-inline-start: 0.6rem; }
  .figures :global(:is(th, td):last-child) { padding-inline-end: 0.6rem; }
  .figures :global(th:nth-child(n + 4)) { width: 22.5%; }
  input { padding-inline: 0.25rem; }
}

/* On a narrow phone, each column's share fits its longest figure in a touch screen's larger type,
   with room for digits that are wider than most. */
@media (max-width: 520px) {
  .figures { padding-inline: 0.5rem; }
  .figures :global(:is(th, td)) { padding-inline: 0.125rem; }
  .figures :global(th) { font-size: 0.75rem; }
  .figures :global(:is(th, td):first-child) { width: 15%; padding-inline-start: 0.25rem; }
  .figures :global(th:nth-child(2)) { width: 19.5%; }
  .figures :global(th:nth-child(3)) { width: 15.5%; }
  .figures :global(th:nth-child(4)) { width: 26%; }
  .figures :global(th:nth-child(5)) { width: 24%; }
  input { padding-inline: 0.15rem; }
}
