.problems:has(li) {
  position: sticky;
  bottom: 0.75rem;
  z-index: 5;
  max-height: 24dvh;
  margin-top: auto;
  padding: 0.7rem 1rem;
  overflow-y: auto;
  border: 1px solid var(--destructive);
  border-radius: var(--radius);
  background: var(--destructive-soft);
  box-shadow: 0 4px 20px rgb(0 0 0 / 15%);
}

strong { color: var(--destructive) }

ul {
  margin: 0;
  padding: 0;
}

li {
  display: flex;
  align-items: baseline;
  gap: 0.75rem;
  margin-top: 0.25rem;
  overflow-wrap: anywhere;
}

button {
  flex: none;
  color: var(--destructive);
  text-decoration: underline;
}
