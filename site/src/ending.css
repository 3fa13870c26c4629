/* It hangs from the footboard, so that it hides no square however tall it gets. On a phone that's
   held sideways, style.css puts it beside the bed. */
.ending {
  /* The picture goes on below the mattress, by this share of its width. */
  --footboard-height: 11%;

  position: relative;
  margin: calc(-1 * var(--footboard-height)) 6% 0;
  scroll-margin-block: 0.25rem;
  display: flex;
  flex-wrap: wrap;
  align-items: center;
  justify-content: space-between;
  gap: 0.75rem;
  padding: 0.8rem 1.2rem;
  border: 2px solid var(--gold);
  border-radius: 1.1rem;
  background: var(--dusk);
  box-shadow: 0 0.5rem 2rem rgb(0 0 0 / 0.5);
}

.ending > div { flex: 1 1 9rem; }

.lost { border-color: #ff8a96; }

h2 {
  margin: 0;
  font-size: clamp(1rem, min(2.2vw, 3.8svh), 1.4rem);
}

p {
  margin: 0;
  color: var(--dim);
}

button { flex: none; }

@media (prefers-reduced-motion: no-preference) {
  .ending { animation: rise 0.35s ease-out; }
}

@keyframes rise {
  from { opacity: 0; }
}

@media (max-width: 40rem) {
  .ending {
    margin-inline: 0.6rem;
    padding: 0.6rem 0.8rem;
  }
}
