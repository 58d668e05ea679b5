.fall { color: var(--destructive) }

.total {
  margin: 0;
  padding-top: 0.6rem;
}
