.arithmetic {
  display: grid;
  grid-template-columns: minmax(0, 1fr);
  gap: 0.5rem;
  margin-top: 0.3rem;
  padding-top: 1rem;
  border-top: 1px solid var(--border);
  font-variant-numeric: tabular-nums;
}

h3, p { margin: 0 }
b { white-space: nowrap }
.arithmetic :global(td.total) { font-weight: 600 }
.arithmetic :global(td) { height: auto; padding-block: 0.35rem }
