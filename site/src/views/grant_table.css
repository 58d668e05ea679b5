h3 {
  margin: 0 0 0.5rem;
  font-family: var(--font-heading);
  font-size: 1.15rem;
}

p { margin: 0 0 0.75rem }

.grants :global(td) {
  height: auto;
  padding-block: 0.2rem;
}

.name {
  min-width: 6rem;
  overflow-wrap: anywhere;
  white-space: normal;
}
