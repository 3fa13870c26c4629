.help { width: min(46rem, 100vw - 1.5rem); }

.rules, .keys {
  display: grid;
  grid-template-columns: repeat(auto-fit, minmax(16rem, 1fr));
  gap: 0.6rem;
}

section {
  padding: 0.75rem 0.9rem;
  border-radius: 0.8rem;
  background: var(--glass);
}

h3 {
  margin: 0 0 0.2rem;
  color: var(--gold);
  font-size: 1rem;
}

section p { margin: 0; }

.forecast ul {
  margin: 0;
  padding-inline-start: 1.1rem;
}
