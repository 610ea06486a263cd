.strip { position: relative; height: 2.55rem; cursor: grab; touch-action: pan-y; user-select: none }

/* The background fills any crack that rounding leaves between two hours. */
.sky { position: relative; height: 2rem; overflow: hidden; border-radius: 6px; background: #8c8899 }

.hour {
  position: absolute;
  inset-block: 0;
  display: flex;
  align-items: center;
  justify-content: center;
  box-shadow: inset 1px 0 #8883;
  color: #3d3320;
  font-size: 0.75rem;
  font-variant-numeric: tabular-nums;
}

.hour span { position: relative; z-index: 3; padding: 1px; border-radius: 3px; background: inherit; line-height: 1 }

.night { background: #2c3470; color: #c3c8f0 }
.twilight { background: #6a5a9e; color: #fff }
.glow { background: #e3a59a }
.low-sun { background: light-dark(#fbd6a0, #e6bf88) }
.daylight { background: light-dark(#fff0c2, #e6d6a4) }
.midnight { background: var(--night); color: var(--sun); font-size: 0.68rem; font-weight: 700 }

.acceptable { position: absolute; bottom: 0; height: 0.4rem; border-radius: 3px; background: var(--fits) }

.call {
  position: absolute;
  z-index: 2;
  inset-block: -2px;
  min-width: 2px;
  cursor: ew-resize;
  border-radius: 3px;
  box-shadow: 0 0 0 2px var(--foreground), 0 0 0 3.5px var(--card);
}

.call.miss { background: #d9512c38; box-shadow: 0 0 0 2px var(--misses), 0 0 0 3.5px var(--card) }
.call.passed-over { opacity: 0.35 }

.jump { position: absolute; z-index: 3; inset-block: 0 -0.3rem; outline: 1px solid var(--odd) }

.jump span {
  position: absolute;
  top: 2.3rem;
  padding-inline: 0.35rem;
  border-radius: 4px;
  translate: -50%;
  background: var(--odd);
  color: var(--card);
  font-size: 0.68rem;
  line-height: 1.3;
  white-space: nowrap;
}

@container (width < 40rem) {
  .hour span { padding-inline: 0; font-size: 0.62rem }
  .minor span { display: none }
  .midnight { background: #2c3470 }
}
