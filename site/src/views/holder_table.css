.holders > :global(p) {
  margin: 0;
  padding-top: 0.6rem;
}

.holders :global(td) {
  height: auto;
  padding-block: 0.35rem;
}

.name {
  width: max-content;
  max-width: 24vw;
  overflow-wrap: anywhere;
  white-space: normal;
}

@media (max-width: 480px) {
  .holders :global(:is(td, th, button)) { font-size: 0.78rem }

  .holders :global(:is(td, th)) { padding-inline: 0.2rem }
}
