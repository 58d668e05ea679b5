header {
  display: flex;
  align-items: center;
  justify-content: space-between;
  gap: 0.75rem;
  margin-bottom: 0.5rem;
}

label {
  display: flex;
  flex: none;
  align-items: center;
  gap: 0.5rem;
  color: var(--muted-foreground);
  font-weight: 400;
}

select {
  width: auto;
  max-width: min(12rem, 28vw);
}

.scroller {
  --height: clamp(15rem, 32dvh, 24rem);

  display: flex;
  padding: 3px;
  overflow-x: auto;
}

.plot {
  position: relative;
  display: grid;
  flex: 1 0 calc(var(--columns) * 4.6rem);
  grid-template-columns: repeat(var(--columns), minmax(0, 1fr));
}

svg {
  position: absolute;
  width: 100%;
  height: var(--height);
  border-radius: 6px;
}

path {
  vector-effect: non-scaling-stroke;
}

.band {
  fill: var(--holder);
  stroke: var(--background);
  stroke-width: 0.75;
}

.followed {
  fill: none;
  stroke: #14231f;
  stroke-width: 2;
}

.column {
  position: relative;
  display: flex;
  flex-direction: column;
  align-items: stretch;
  justify-content: start;
  padding: 0;
  background: none;
  text-align: center;
}

.slices {
  position: relative;
  height: var(--height);
  transition: background-color 150ms;
}

.later:not(:hover) .slices { background: color-mix(in srgb, var(--background) 30%, transparent) }

[aria-pressed="true"] { z-index: 1 }

[aria-pressed="true"] .slices {
  border-radius: 4px;
  box-shadow: 0 0 0 2px var(--foreground);
}

.slice {
  position: absolute;
  inset-inline: 0;
  display: flex;
  align-items: center;
  justify-content: center;
  padding-inline-start: max(0px, 6.3rem - 100%); /* In a narrow column, this dodges the marker. */
  color: #14231f;
  font-size: 0.72rem;
  font-variant-numeric: tabular-nums;
  line-height: 1;
}

.slice.hers {
  z-index: 1;
  padding: 0;
  font-size: 0.85rem;
  font-weight: 700;
}

/* A stake that won't fit in its band stands on top of it. */
.slice.hers.thin {
  align-items: end;
  translate: 0 calc(-100% - 2px);
}

.caption {
  max-height: 5.6em;
  padding: 0.4rem 0.2rem 0;
  overflow: hidden;
  color: var(--muted-foreground);
  font-size: 0.78rem;
  line-height: 1.25;
  overflow-wrap: anywhere;
}

.caption.round {
  color: var(--foreground);
  font-weight: 700;
}

.caption small {
  display: block;
  color: var(--muted-foreground);
  font-size: 0.72rem;
  font-weight: 400;
}

.names {
  position: relative;
  flex: 0 0 4.9rem;
  height: var(--height);
  font-size: 0.78rem;
}

.names span {
  position: absolute;
  inset-inline: 0.5rem 0;
  overflow: hidden;
  line-height: 1.2;
  text-overflow: ellipsis;
  white-space: nowrap;
  translate: 0 50%;
}

hgroup {
  display: flex;
  flex-flow: row wrap;
  align-items: baseline;
  gap: 0 0.75rem;
}

hgroup p {
  margin: 0;
  color: var(--muted-foreground);
  font-size: 0.82rem;
}

/* On a thin band, the marker rises clear of the stakes that are written halfway up it. */
.marker {
  --line: calc(var(--height) * var(--level) / 100);

  position: absolute;
  top: max(0.8rem, var(--height) - max(var(--line), var(--line) / 2 + 1.6rem, 2.5rem));
  left: calc(100% * var(--column) / var(--columns));
  z-index: 2;
  width: auto;
  padding: 0.15rem 0.45rem;
  border: 1px solid #b3261e;
  border-radius: 1rem;
  background: white;
  box-shadow: 0 1px 4px rgb(0 0 0 / 25%);
  color: #b3261e;
  font-size: 0.78rem;
  font-weight: 700;
  translate: -50% -50%;
}

.marker:is(:hover, [aria-expanded="true"]) {
  background: #b3261e;
  color: white;
}
