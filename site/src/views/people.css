#people { gap: 0.6rem; padding-bottom: 0.6rem }
ul { margin: 0; padding: 0; outline: 0; list-style: none }
li { display: grid; gap: 0.4rem; margin: 0; padding-block: 0.7rem; border-top: 1px solid var(--border) }

.identity { display: grid; grid-template-columns: 7.7rem minmax(0, 1fr) auto; gap: 0.4rem; align-items: center }
.identity :global(input) { width: 100% }
.name { font-weight: 600 }

.hours { display: flex; flex-wrap: wrap; gap: 0.4rem 0.1rem; align-items: center }
.hours :global(input) { width: 3.5rem; padding-inline: 0; text-align: center }

.days { display: flex; flex: 1 0 10rem; gap: 1px; margin-left: 0.3rem }

.days button {
  flex: 1;
  min-width: 0;
  height: 1.9rem;
  border-radius: 5px;
  color: var(--muted-foreground);
  font-size: 0.72rem;
  text-align: center;
}

.days button:hover { background: var(--secondary) }

.days button[aria-pressed="true"] {
  background: var(--fits-soft);
  box-shadow: inset 0 -2px var(--fits);
  color: var(--foreground);
}
