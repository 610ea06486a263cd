#changes { gap: 0.5rem }
ul { margin: 0; padding: 0; list-style: none }

li {
  display: flex;
  flex-wrap: wrap;
  gap: 0 0.8rem;
  align-items: baseline;
  margin: 0;
  padding-block: 0.4rem;
  border-top: 1px solid var(--border);
  overflow-wrap: anywhere;
}

button { font-weight: 600 }
small { margin-inline-start: auto }
