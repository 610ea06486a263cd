.chart {
  display: grid;
  grid-template: "levels bars" 6rem ". hours" / auto minmax(0, 1fr);
  gap: 0.3rem 0.5rem;
  color: var(--muted-foreground);
  font-size: clamp(0.62rem, 1.8vw, 0.75rem);
  line-height: 1.2;
}

.levels { grid-area: levels; display: grid; align-content: space-between; margin-block: -0.6em; text-align: end }
.hours { grid-area: hours; display: grid; grid-template-columns: repeat(8, minmax(0, 1fr)) }
.hours span { padding-left: 3px; border-left: 1px solid var(--border) }

.bars {
  grid-area: bars;
  display: flex;
  background: linear-gradient(var(--border) 1px, transparent 0) 0 0 / 100% 50%;
  box-shadow: 0 1px var(--input);
}

.bars button { display: flex; flex: 1; align-items: end; min-width: 0; height: 100%; padding: 0; border-radius: 2px }
.bars button:hover { background: var(--accent) }
.bars .present { z-index: 1; box-shadow: 0 0 0 1.5px var(--foreground) }

i {
  flex: 1;
  margin-inline: 6%;
  border-radius: 2px 2px 0 0;
  background: color-mix(in srgb, var(--fits) 50%, var(--card));
}

i.full { background: var(--fits) }
.advice button { flex: none }
