.masthead {
  color: #fff;
  background: linear-gradient(100deg, var(--night) 35%, #3b3577 70%, #7d4a7c);
  border-bottom: 3px solid var(--sun);
}

.bar, main { max-width: 88rem; margin-inline: auto; padding: 1rem clamp(0.6rem, 2vw, 1.5rem) }
.bar { display: flex; flex-wrap: wrap; gap: 0.75rem; align-items: center; padding-block: 0.7rem }
.bar hgroup { flex: 1 1 15rem }
.bar h1 { color: inherit; font-size: 1.5rem; line-height: 1.15 }
.bar p { margin: 0; color: #d3d5f2 }

main { display: grid; grid-template-columns: minmax(0, 1fr); gap: 1rem; align-items: start }
.entries, .results { display: grid; grid-template-columns: minmax(0, 1fr); gap: 1rem }

@media (width >= 64rem) {
  main { grid-template-columns: 21.5rem minmax(0, 1fr) }
}

@media screen and (width >= 64rem) {
  .entries { position: sticky; top: 1rem; max-height: calc(100dvh - 2rem); overflow-y: auto; scrollbar-width: thin }
}

/* On a narrow screen, the answer and the strips come before the forms. */
@media (width < 64rem) {
  .entries, .results { display: contents }
  main :global(:is(.alert.warning, .summary, #day, #changes)) { order: -1 }
}
