.cells, .months { display: grid; grid-template-columns: repeat(52, minmax(0, 1fr)) }
.cells { height: 100% }

.cells i {
  margin-inline: min(1px, 0.12vw);
  border-radius: 3px;
  background: var(--pattern), var(--tone);
}

.months span {
  padding-left: min(4px, 0.4vw);
  border-left: 1px solid var(--border);
  color: var(--muted-foreground);
  font-size: clamp(0.6rem, 1.6vw, 0.75rem);
  line-height: 1.2;
}
