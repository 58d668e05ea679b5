.preview {
  display: grid;
  grid-template-columns: minmax(0, 1fr);
  gap: 1.25rem;
  padding: 1rem clamp(0.75rem, 2vw, 1.75rem) 3rem;
}

.scene {
  display: grid;
  grid-template-columns: minmax(0, 1fr);
  gap: 0.75rem;
}

h2 {
  margin: 0;
  font-size: 1.4rem;
  overflow-wrap: anywhere;
}
