.desk {
  --margin: 6.25rem;

  display: flex;
  flex-direction: column;
  min-height: 100%;
  background: var(--paper);
}

.sheet {
  position: relative;
  display: grid;
  grid-template-columns: minmax(0, 1fr) var(--margin);
}

/* The field is part of the paper, and its caret shows when it has the focus. */
.sheet > :global(:first-child) {
  --code-max-height: none;

  border: 0;
  border-radius: 0;
  background: none;
}

.sheet :global(*) { outline: 0 !important }

.margin {
  margin: 0;
  padding: 0;
  border-inline-start: 1px solid var(--border);
  list-style: none;
}

.margin li,
.shade {
  position: absolute;
  top: calc(var(--top) + var(--line) * var(--row));
}

.margin li {
  right: 0;
  width: var(--margin);
  padding-inline: 0.25rem 0.75rem;
  overflow: hidden;
  color: var(--primary-text);
  font-size: 0.8rem;
  font-variant-numeric: tabular-nums;
  text-align: end;
  text-overflow: ellipsis;
  white-space: nowrap;
}

.margin .faulty {
  color: var(--destructive);
  font-weight: 600;
}

.shade {
  inset-inline: 0;
  height: calc(var(--lines, 1) * var(--row));
  background: color-mix(in srgb, var(--ring) 8%, transparent);
  pointer-events: none;
  scroll-margin-block: calc(3 * var(--row));
}

.shade.shown { border-inline-start: 3px solid var(--ring) }

.blank {
  flex: 1 0 2rem;
  margin-inline-end: calc(var(--margin) - 1px);
  border-inline-end: 1px solid var(--border);
  cursor: text;
}

/* On a phone the lines need the whole width, and the preview has the same answers. */
@media (max-width: 480px) {
  .desk { --margin: 0px }

  .margin { display: none }

  .blank {
    margin: 0;
    border: 0;
  }
}
