section {
  padding: 0.6rem 0.5rem;
  border-top: 1px solid var(--border);
}

h2 {
  padding: 0 0.5rem 0.25rem;
  color: var(--muted-foreground);
  font: 400 0.82rem / 1.4 var(--font-sans);
  letter-spacing: 0;
}

button {
  display: grid;
  grid-template-columns: 6.5rem minmax(0, 1fr);
  align-items: baseline;
  width: 100%;
  padding: 0.2rem 0.5rem;
  border-radius: 6px;
  font-size: 0.82rem;
  line-height: 1.35;
  text-align: start;
}

button:hover { background: color-mix(in srgb, var(--ring) 10%, transparent) }

span {
  color: var(--primary-text);
  font-weight: 600;
}

samp {
  color: var(--muted-foreground);
  font-size: 0.75rem;
  white-space: pre-wrap;
}
