.workings {
  display: grid;
  grid-template-columns: repeat(auto-fit, minmax(min(18rem, 100%), 1fr));
  gap: 1.25rem 2.5rem;
}

section { max-width: 32rem }

h3 {
  margin: 0 0 0.5rem;
  font-family: var(--font-heading);
  font-size: 1.15rem;
}

dl,
dd,
p { margin: 0 }

dt {
  color: inherit;
  font: inherit;
}

dd { font-variant-numeric: tabular-nums }

.sum {
  display: block;
  margin-bottom: 0.5rem;
}

.sum div {
  display: flex;
  justify-content: space-between;
  gap: 1rem;
  padding-block: 0.15rem;
}

.ruled {
  border-top: 1px solid var(--input);
  font-weight: 600;
}

.decisions {
  display: grid;
  grid-template-columns: repeat(auto-fill, minmax(min(20rem, 100%), 1fr));
  gap: 0 2.5rem;
  margin-top: 0.75rem;
}

.decisions dd { white-space: nowrap }

.choice {
  margin-bottom: 0.9rem;
  overflow-wrap: anywhere;
}

.choice dl {
  display: grid;
  grid-template-columns: 1fr 1fr;
  gap: 0.5rem;
  margin-top: 0.35rem;
}

.choice div {
  padding: 0.4rem 0.65rem;
  border: 1px dashed var(--input);
  border-radius: var(--radius);
  color: var(--muted-foreground);
}

.choice dt { font-size: 0.78rem }

.choice .taken {
  border: 1px solid var(--ring);
  background: var(--selected);
  color: var(--foreground);
  font-weight: 600;
}
