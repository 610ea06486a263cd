.arithmetic {
  display: grid;
  grid-template-columns: minmax(0, 1fr);
  gap: 0.5rem;
  margin-top: 0.3rem;
  padding-top: 1rem;
  border-top: 1px solid var(--border);
  font-variant-numeric: tabular-nums;
}

h3, p { margin: 0 }
b { white-space: nowrap }
.arithmetic :global(td.total) { font-weight: 600 }
.arithmetic :global(td) { height: auto; padding-block: 0.35rem }
.arithmetic :global(table) { min-width: 0; table-layout: auto }

/* A phone leaves out the UTC column, which only repeats the sentence above it. */
@media (width < 44rem) {
  .arithmetic :global(tr > :nth-child(2)) { display: none }
  .arithmetic :global(tr *) { padding-inline: 0 0.3rem; font-size: 0.8rem }
  .arithmetic :global(:is(th, th *)) { white-space: normal }
}
