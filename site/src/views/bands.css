.cells, .months { display: grid; grid-template-columns: repeat(52, minmax(0, 1fr)) }
.cells { height: 100% }

.cells i {
  margin-inline: 1px;
  border-radius: 3px;
  background: var(--pattern), var(--tone);
}

.cells i[data-verdict="cancelled"], .key[data-verdict="cancelled"]::before {
  background: none;
  box-shadow: inset 0 0 0 1px var(--tone);
}

/* A moved week has a cap, which is set off from its color by a gap. */
.cells i.moved, .key.moved::before { box-shadow: var(--cap) }
.key.moved { --tone: var(--border); --pattern: none }

.months span {
  padding-left: min(4px, 0.4vw);
  border-left: 1px solid var(--border);
  color: var(--muted-foreground);
  font-size: clamp(0.6rem, 1.6vw, 0.75rem);
  line-height: 1.2;
}

p { margin: 0 }

.band {
  display: grid;
  grid-template: "title track ending" / 6.5rem minmax(0, 1fr) 5.2rem;
  gap: 0 0.6rem;
  align-items: center;
}

.title { grid-area: title; display: grid; padding-block: 0.2rem; line-height: 1.2; overflow-wrap: anywhere }
.scale { grid-area: track }
.track { grid-area: track; position: relative; height: 2.6rem; padding-block: 0.35rem; cursor: pointer }
.ending { grid-area: ending; display: grid; justify-items: end; line-height: 1.2; font-variant-numeric: tabular-nums }

.cursor {
  position: absolute;
  inset-block: 0;
  width: calc(100% / 52);
  background: color-mix(in srgb, var(--foreground) 11%, transparent);
  pointer-events: none;
}

.legend { display: flex; flex-wrap: wrap; gap: 0.2rem 0.9rem }
.key { color: var(--muted-foreground); font-size: 0.8rem }

.key::before {
  content: "";
  display: inline-block;
  width: 0.75rem;
  height: 0.75rem;
  margin: 0 0.3rem -1px 0;
  border-radius: 3px;
  background: var(--pattern), var(--tone);
}

@media (width < 44rem) {
  .cells i { margin-inline: 0 1px; border-radius: 1px }
  .band { grid-template: "title ending" "track track" / minmax(0, 1fr) auto }
  .title, .ending { display: flex; gap: 0.5rem; align-items: baseline; padding-block: 0.4rem 0 }
}
