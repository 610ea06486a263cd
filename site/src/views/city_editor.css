.editor { width: min(33rem, 100vw - 1.5rem) }
.pair { display: grid; grid-template-columns: minmax(0, 1fr) 8rem; gap: 0.75rem }
.rule { display: flex; flex-wrap: wrap; gap: 0.4rem; align-items: center; width: 100% }
.rule select { flex: 1 1 auto; width: auto }
.rule input { width: 4.2rem }
