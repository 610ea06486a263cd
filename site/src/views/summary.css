.summary { gap: 0.7rem }
.call { margin: 0; color: var(--muted-foreground) }
h2 { font-size: clamp(1.5rem, 3vw, 2.1rem); line-height: 1.15 }
em { color: var(--tone); font-style: normal; white-space: nowrap }
em[data-verdict="cancelled"] { white-space: normal }

.picker { position: relative; height: 1.9rem; margin-bottom: 0.45rem; container-type: inline-size }

.thumb {
  position: absolute;
  inset-block: -4px;
  width: calc(100% / 52);
  border-radius: 4px;
  outline: 2px solid var(--foreground);
}

.picker:has(:focus-visible) .thumb { outline: 3px solid var(--ring) }

input {
  position: absolute;
  inset: 0;
  width: 100%;
  height: 100%;
  margin: 0;
  padding: 0;
  appearance: none;
  opacity: 0;
  cursor: pointer;
}

/* With a thumb that's one week wide, the slider's steps line up with the cells. */
input::-webkit-slider-thumb { appearance: none; width: calc(100cqw / 52); height: 2rem; border: 0 }
input::-moz-range-thumb { width: calc(100cqw / 52); height: 2rem; border: 0 }

.troubles { display: flex; flex-wrap: wrap; gap: 0.4rem 0.6rem; align-items: center; min-height: 1.9rem }

.trouble {
  height: auto;
  max-width: 100%;
  border: 0;
  border-radius: 1rem;
  background: var(--soft);
  box-shadow: none;
  white-space: normal;
  overflow-wrap: anywhere;
}

.troubles > :global(.link) { height: auto; max-width: 100%; white-space: normal }
.trouble:hover { box-shadow: inset 0 0 0 1px var(--tone) }

/* If this row wrapped and unwrapped during a drag, the strips would jump about under the pointer. */
.held { flex-wrap: nowrap; overflow: hidden }
.held > :global(*) { flex: none }
