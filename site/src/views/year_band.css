p { margin: 0 }
.weeks { display: grid; grid-template-columns: repeat(52, minmax(0, 1fr)); height: 100% }

.mark {
  place-self: center;
  width: 0.65rem;
  height: 0.65rem;
  border-radius: 2px;
  rotate: 45deg;
  background: var(--primary-text);
  box-shadow: 0 0 0 1px var(--card);
}

.stretch {
  display: grid;
  place-content: center;
  margin-inline: 1px;
  border-radius: 4px;
  background: var(--pattern), var(--soft);
  box-shadow: inset 0 -3px var(--tone);
  font-size: 0.8rem;
  container-type: inline-size;
}

.stretch.moved { box-shadow: var(--cap), inset 0 -3px var(--tone) }
.stretch[data-verdict="cancelled"] { background: none; box-shadow: inset 0 0 0 1px var(--tone) }

/* In a narrow stretch, the minutes go under the hour. */
@container (width < 2.4rem) {
  .stretch span { font-size: 0.65rem; line-height: 1.05 }
  .colon { display: block; height: 0; overflow: hidden }
}

@container (width < 0.9rem) { .stretch span { font-size: 0.53rem } }
@container (width < 0.55rem) { .stretch span { opacity: 0 } }

.upsets {
  display: grid;
  grid-template-columns: repeat(auto-fill, minmax(16rem, 1fr));
  gap: 0.6rem;
  margin: 0;
  padding: 0;
  list-style: none;
}

li { margin: 0; padding: 0.65rem 0.8rem; border-radius: 8px; background: var(--muted); font-size: 0.83rem }
li.current { box-shadow: inset 0 0 0 1.5px var(--ring) }
li button { font-weight: 600; text-decoration: none }
li button::before { content: "◆ " / "" }
.cause { margin-block: 0.15rem }
.gap { margin-top: 0.4rem; color: var(--muted-foreground); line-height: 1.3 }
.gap b { color: var(--foreground); font-weight: 600 }
.now { display: block; color: var(--foreground) }
