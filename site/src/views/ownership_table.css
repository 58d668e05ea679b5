.fall {
  color: var(--destructive);
  text-decoration: underline dotted;
}
