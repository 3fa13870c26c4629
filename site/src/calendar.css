.calendar { width: min(54rem, 100vw - 1.5rem); }

.total { color: var(--dim); }

ol {
  display: grid;
  grid-template-columns: repeat(7, minmax(0, 1fr));
  gap: 0.5rem;
  margin: 0;
  padding: 0;
  list-style: none;
}

@media (max-width: 54rem) {
  ol { grid-template-columns: repeat(auto-fill, minmax(6.1rem, 1fr)); }
}

li { margin: 0; }

li button {
  display: grid;
  grid-template-rows: auto 1fr auto;
  justify-items: center;
  gap: 0.2rem;
  width: 100%;
  height: 100%;
  padding: 0.6rem 0.2rem;
  border: 2px solid transparent;
  border-radius: 0.8rem;
  background: var(--glass);
  text-align: center;
}

li button:hover { background: rgb(255 255 255 / 0.16); }
li button[aria-current="true"] { border-color: var(--gold); }

strong { font-size: 1.5rem; }

.title {
  font-size: 0.8rem;
  line-height: 1.2;
}

h3 {
  margin: 1.1rem 0 0.5rem;
  font-size: 1.2rem;
}

.kinds {
  display: grid;
  gap: 0.5rem;
}

form {
  display: grid;
  grid-template-columns: minmax(0, 1fr) 4.5rem auto;
  align-items: center;
  gap: 0.3rem 0.5rem;
  padding: 0.4rem 0.6rem;
  border: 2px solid transparent;
  border-radius: 0.8rem;
  background: var(--glass);
}

form[aria-current="true"] { border-color: var(--gold); }

form :is(h4, p) { margin: 0; }

.about p {
  color: var(--dim);
  font-size: 0.85rem;
}

form button { align-self: center; }

input { text-align: center; }

.refusal {
  grid-column: 1 / -1;
  color: #ff8a96;
  text-align: end;
}

@media (forced-colors: active) {
  li button[aria-current="true"] {
    border-color: Highlight;
    background: Highlight;
  }

  /* Every row's border shows here, so it takes more than a color. */
  form[aria-current="true"] {
    border-color: Highlight;
    border-inline-start-width: 1rem;
  }
}
