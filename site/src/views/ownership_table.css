.fall { color: var(--destructive) }

.total {
  margin: 0;
  padding-top: 0.6rem;
}

.ownership :global(td) {
  height: auto;
  padding-block: 0.35rem;
}
