section { grid-area: family; }

h3 {
  margin: 0 0 0.25rem;
  color: var(--dim);
  font-size: 0.75rem;
  letter-spacing: 0.1em;
  text-transform: uppercase;
}

ol {
  margin: 0;
  padding: 0;
  list-style: none;
}

li {
  display: flex;
  align-items: center;
  gap: 0.5rem;
  margin: 0;
  padding: 0.1rem 0.5rem 0.1rem 0.1rem;
  border-radius: 2rem;
}

.pointed { background: var(--secondary); }

canvas {
  width: 2rem;
  height: 2rem;
  border-radius: 50%;
  background: #cfd6f2;
}

.name { flex: 1; }

small, .facts {
  color: var(--dim);
  font-size: 0.8rem;
}

.legend, .legend span {
  display: flex;
  align-items: center;
  gap: 0.4rem;
}

.legend {
  gap: 1.25rem;
  margin: 0.5rem 0 0 0.4rem;
  color: var(--dim);
  font-size: 0.8rem;
}

.legend b {
  display: grid;
  place-items: center;
  width: 1.6rem;
  height: 1.6rem;
}

.bumps {
  border: 2px solid white;
  border-radius: 50%;
  background: #2b2140;
  color: white;
}

.sag {
  border-radius: 0.3rem;
  background: #a9bde6;
  color: #2b2140;
}
