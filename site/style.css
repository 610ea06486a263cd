@import "stet/look";

@palette { color: #4450b4 }

:root {
  --font-heading: "Iowan Old Style", "Palatino Linotype", Palatino, Charter, Georgia, serif;
  --paper: light-dark(#f6f3ec, #12131c);
  --night: #1b2048;
  --sun: #ffd98a;

  --fits: light-dark(#2b9a80, #3aa78d);
  --fits-soft: light-dark(#d9efe7, #173b34);
  --misses: light-dark(#d9512c, #ec7452);
  --misses-soft: light-dark(#fcdfd3, #54271a);
  --odd: light-dark(#8149c9, #b48af0);
  --odd-soft: light-dark(#eadefa, #38264f);
  --cap: inset 0 4px var(--primary-text), inset 0 6px var(--card);

  /* Stripes set a bad week apart for people who can't tell the colors from each other. */
  --stripes: repeating-linear-gradient(135deg, #0000 0 4px, light-dark(#fff5, #0003) 4px 7px);
}

body { background: var(--paper) }

h1, h2 { font-family: var(--font-heading); font-weight: 600 }
h2 { margin: 0; font-size: 1.35rem }
dialog h2 + p { margin-top: 0.4rem }

[data-verdict="fits"] { --tone: var(--fits); --soft: var(--fits-soft); --pattern: none }
[data-verdict="misses"] { --tone: var(--misses); --soft: var(--misses-soft); --pattern: var(--stripes) }
[data-verdict="skipped"],
[data-verdict="depends"] { --tone: var(--odd); --soft: var(--odd-soft); --pattern: var(--stripes) }
[data-verdict="cancelled"] { --tone: var(--muted-foreground); --soft: var(--muted); --pattern: none }

.panel {
  display: grid;
  grid-template-columns: minmax(0, 1fr);
  gap: 1rem;
  padding: clamp(0.9rem, 2vw, 1.35rem);
  border: 1px solid var(--border);
  border-radius: 14px;
  background: var(--card);
  scroll-margin-top: 1rem;
}

.panel > header {
  display: flex;
  flex-wrap: wrap;
  gap: 0.5rem 1rem;
  align-items: center;
  justify-content: space-between;
}

.panel > header > hgroup { flex: 1 1 16rem }
.panel:focus { outline: 0 }

/* These quote cities' names, which may be of any length. */
.panel :is(hgroup, .advice, .troubles, .flag, .to-utc, .upsets), .toast { overflow-wrap: anywhere }

.advice {
  display: flex;
  gap: 0.6rem;
  align-items: center;
  margin: 0;
  padding: 0.6rem 0.8rem;
  border-radius: 8px;
  background: var(--selected);
}

.advice > svg { flex: none; color: var(--primary-text) }
