p { margin: 0 }

.frame { container: frame / inline-size }
#bands { overflow-x: auto; scrollbar-width: thin }
.sideways { display: none }

/* To give each week room for two digits, the names and scores go above it. They stay in view. */
#bands :global(.band) { grid-template: "title ending" "track track" / minmax(0, 1fr) auto }
#bands :global(.track) { height: 2.7rem; padding-block: 0.2rem }
#bands :global(.track:has(.mark)) { height: 1.4rem }
#bands :global(.months span) { font-size: 0.75rem }
#bands :global(:is(.title, .ending)) { position: sticky; display: flex; gap: 0.5rem; align-items: baseline; padding-block: 0.4rem 0 }
#bands :global(.title) { left: 0; width: fit-content; max-width: calc(100cqw - 5rem) }
#bands :global(.ending) { right: 0 }

@media screen {
  @container frame (width < 50rem) {
    #bands :global(.band) { min-width: 58rem }
    .sideways { display: block; margin-top: 0.3rem }
  }
}

.weeks { display: grid; grid-template-columns: repeat(52, minmax(0, 1fr)); height: 100% }

.mark {
  place-self: center;
  width: 0.65rem;
  height: 0.65rem;
  border-radius: 2px;
  rotate: 45deg;
  background: var(--primary-text);
  box-shadow: 0 0 0 1px var(--card);
}

.stretch {
  display: grid;
  place-items: center;
  margin-inline: 0.5px;
  border-radius: 4px;
  background: var(--pattern), var(--soft);
  box-shadow: inset 0 -3px var(--tone);
  font-size: 0.8rem;
  container-type: inline-size;
}

/* A long stretch keeps its time in view as the bands scroll. */
.stretch > span { position: sticky; inset-inline: 0.25rem }

.stretch.moved { box-shadow: var(--cap), inset 0 -3px var(--tone) }
.stretch[data-verdict="cancelled"] { background: none; box-shadow: inset 0 0 0 1px var(--tone) }

/* In a narrow stretch, the minutes go under the hour. */
@container (width < 2.4rem) {
  .stretch span { font-size: 0.75rem; line-height: 1; letter-spacing: -0.04em }
  .colon { display: block; height: 0; overflow: hidden }
}

.upsets {
  display: grid;
  grid-template-columns: repeat(auto-fill, minmax(16rem, 1fr));
  gap: 0.6rem;
  margin: 0;
  padding: 0;
  list-style: none;
}

li { margin: 0; padding: 0.65rem 0.8rem; border-radius: 8px; background: var(--muted); font-size: 0.83rem }
li.current { box-shadow: inset 0 0 0 1.5px var(--ring) }
li button { font-weight: 600; text-decoration: none }
li button::before { content: "◆ " / "" }
.cause { margin-block: 0.15rem }
.gap { margin-top: 0.4rem; color: var(--muted-foreground); line-height: 1.3 }
.gap b { color: var(--foreground); font-weight: 600 }
.now { display: block; color: var(--foreground) }
