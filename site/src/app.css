.app {
  display: grid;
  grid-template: auto minmax(0, 1fr) / minmax(0, 1fr);
  height: 100dvh;
}

header {
  display: flex;
  align-items: center;
  gap: 0.25rem;
  min-height: 3rem;
  padding: 0 0.75rem 0 1rem;
  border-bottom: 1px solid var(--border);
}

h1 {
  margin: 0 auto 0 0;
  color: var(--primary-text);
  font-size: 1.2rem;
}
