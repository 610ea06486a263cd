#day { gap: 0.7rem }
p { margin: 0 }
.week-number { min-width: 6.2rem; text-align: center; font-variant-numeric: tabular-nums }

/* The arrows hold still as a week's badge comes and goes. */
header .row { margin-inline-start: auto }

/* Nor does a longer date move them. Where some dates need a line to themselves, or two, all get that. */
header { container-type: inline-size }
.heading { display: flex; gap: 0.75rem; align-items: center }
.heading h2 { line-height: 1.5rem }
.heading :global(button) { flex: none }
@container (width < 48rem) { .heading { flex-basis: 100%; justify-content: space-between } }
@container (width < 30rem) { .heading { min-height: 3rem } }

.strips { position: relative; isolation: isolate; container-type: inline-size }

.beam {
  position: absolute;
  z-index: -1;
  inset-block: 2.4rem 0;
  background: color-mix(in srgb, var(--ring) 14%, transparent);
}

.place { display: flex; gap: 0 1rem; align-items: end; justify-content: space-between; padding-block: 0.6rem 0.3rem }
.who, .reading { display: flex; flex-wrap: wrap; gap: 0 0.55rem; align-items: center }
.who { overflow-wrap: anywhere }
.who b { font-size: 1rem }
.reading { justify-content: end; min-height: 1.7rem }
.anchor { flex: none; display: inline-flex; gap: 0.2rem; align-items: center; color: var(--primary-text); font-size: 0.8rem }

.time { font-size: 1.1rem; font-variant-numeric: tabular-nums }
.date { min-width: 5.2rem; color: var(--muted-foreground); text-align: end }
.other-day { color: var(--primary-text); font-weight: 600 }
.midway { color: var(--muted-foreground); font-size: 0.8rem }
.repeated { order: 1; flex-basis: 100%; color: var(--odd); font-size: 0.8rem; text-align: end }
.which { min-width: 6rem; color: var(--odd); font-size: 0.8rem; text-align: end }

.fit {
  display: inline-flex;
  gap: 0.25rem;
  align-items: center;
  padding: 0.05rem 0.55rem;
  border-radius: 1rem;
  background: var(--soft);
  font-size: 0.8rem;
}

.key { display: inline-block; width: 1.4rem; height: 0.4rem; margin: 0 0.4rem 0.1rem 0; border-radius: 3px; background: var(--fits) }
.flag { padding: 0.7rem 0.9rem; border-radius: 8px; background: var(--odd-soft) }
.flag .row { display: flex; flex-wrap: wrap; margin-top: 0.5rem }
.flag [aria-pressed="true"] { border-color: var(--odd); background: var(--odd); color: var(--card) }
.origin { padding: 0.7rem 0.9rem; border-radius: 8px; background: var(--selected); overflow-wrap: anywhere }

.beam.passed-over { background: none }
.passed-over :is(.time, .date, .which) { color: var(--muted-foreground); font-weight: 400 }
.passed-over .fit { background: var(--muted); color: var(--muted-foreground) }

@container (width < 40rem) {
  .who { flex: 1 0 5rem }
  .who b { flex-basis: 100% }
  .reading { display: grid; grid-template-columns: auto auto; justify-items: end }
  .fit, .midway, .repeated, .which { grid-column: span 2 }
  .which { order: -1 }
  .time { font-size: 1rem; white-space: nowrap }
}
