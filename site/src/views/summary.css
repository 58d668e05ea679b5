p {
  flex: 1 1 20rem;
  margin: 0;
}

.whole-line { flex-basis: 100% }

.headline {
  display: flex;
  flex-wrap: wrap;
  gap: 0.25rem clamp(1rem, 2.2vw, 2rem);
  margin: 0;
}

dt {
  color: var(--muted-foreground);
  font-size: 0.78rem;
  font-weight: 400;
}

dd {
  margin: 0;
  font-size: 1.1rem;
  font-weight: 600;
}

.leftovers { display: block }

.leftovers ul {
  margin: 0.25rem 0 0;
  overflow-wrap: anywhere;
}
