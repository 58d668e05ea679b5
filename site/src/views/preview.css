.preview {
  display: flex;
  flex-direction: column;
  gap: 1.25rem;
  min-height: 100%;
  padding: 1rem clamp(0.75rem, 2vw, 1.75rem) 0.75rem;
}

.scene {
  display: grid;
  grid-template-columns: minmax(0, 1fr);
  gap: 0.75rem;
}

header {
  display: flex;
  flex-wrap: wrap;
  align-items: center;
  justify-content: space-between;
  gap: 0.25rem 1.5rem;
}
