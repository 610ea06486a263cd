.panel { gap: 0.7rem }
.fields { display: grid; grid-template-columns: minmax(0, 5fr) minmax(0, 3fr); gap: 0.65rem }
.whole { grid-column: 1 / -1 }
label { gap: 0.2rem; margin: 0 }
.fields :global(input), select { width: 100% }
