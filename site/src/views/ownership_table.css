.fall {
  color: var(--destructive);
  text-decoration: underline dotted;
}

.total {
  margin: 0;
  padding-top: 0.6rem;
}

.ownership :global(td) {
  height: auto;
  padding-block: 0.35rem;
}
