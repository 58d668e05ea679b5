h2 { outline: 0 }

h3 {
  margin: 0.9rem 0 0.1rem;
  color: var(--primary-text);
  font-size: 0.9rem;
}

p { margin: 0 }
