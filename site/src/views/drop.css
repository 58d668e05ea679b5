section {
  padding: 0.75rem 1rem;
  border: 1px solid var(--border);
  border-radius: 10px;
  background: var(--card);
  box-shadow: 0 2px 12px rgb(0 0 0 / 7%);
  scroll-margin: 0.75rem;
}

header {
  display: flex;
  align-items: start;
  justify-content: space-between;
}

h2 { font-size: 1.15rem }

p { margin: 0 0 0.5rem }

ul {
  display: grid;
  grid-template-columns: fit-content(60%) minmax(2rem, 1fr) auto;
  gap: 0.3rem 1rem;
  margin: 0;
  padding: 0;
}

li {
  display: grid;
  grid-column: 1 / -1;
  grid-template-columns: subgrid;
  align-items: center;
  margin: 0;
}

.what { overflow-wrap: anywhere }

.what :global(.link) {
  font-size: 0.78rem;
  white-space: nowrap;
}

.bar {
  min-width: 2px;
  height: 0.9rem;
  border-radius: 3px;
  background: var(--holder);
}

.bar.gain {
  border: 2px solid var(--holder);
  background: none;
}

strong {
  font-variant-numeric: tabular-nums;
  text-align: end;
}
