.change {
  display: grid;
  grid-template-columns: minmax(0, 1fr);
  gap: 0.6rem;
  max-width: none;
  margin-top: 0.3rem;
  padding-top: 1rem;
  border-top: 1px solid var(--border);
}

h3 { margin: 0 }
.line { display: flex; flex-wrap: wrap; gap: 0.5rem 0.6rem; align-items: end }
label { gap: 0.2rem; margin: 0; overflow-wrap: anywhere }
.turns { gap: 0.4rem; padding-block: 0.45rem }
#new-time { width: 100%; max-width: 9.5rem }
.advice button { flex: none }
