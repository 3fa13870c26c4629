/* style.css changes some of this for a phone that's held sideways. */

p, h2, ul { margin: 0; }

.briefing { grid-area: briefing; }

.eyebrow {
  color: var(--gold);
  font-size: 0.8rem;
  font-weight: 600;
  letter-spacing: 0.1em;
  text-transform: uppercase;
}

h2 {
  margin-block: 0.1rem 0.35rem;
  font-size: 1.75rem;
}

.briefing p:last-child {
  color: var(--dim);
  font-size: 1rem;
  line-height: 1.4;
}

.dealt {
  display: flex;
  flex-wrap: wrap;
  align-items: center;
  justify-content: space-between;
  gap: 0.4rem;
  color: var(--dim);
}

.controls {
  grid-area: controls;
  display: grid;
  gap: 0.7rem;
  padding: 0.9rem 1rem;
  border-radius: 1rem;
  background: var(--glass);
}

.score {
  display: flex;
  align-items: baseline;
  justify-content: space-between;
}

.score strong { font-size: 1.4rem; }
.score span { color: var(--dim); }

.goals {
  display: grid;
  gap: 0.25rem;
  padding: 0;
  list-style: none;
}

.goals li {
  display: flex;
  align-items: center;
  gap: 0.5rem;
}

.goals .met { color: #9fe3bd; }

.buttons {
  display: flex;
  flex-wrap: wrap;
  gap: 0.35rem;
}

.buttons :global(button) {
  flex: 1 0 auto;
  gap: 0.3rem;
  padding-inline: 0.45rem;
}

/* There's room for three lines, so that nothing below jumps when the news changes. */
.news {
  min-height: 4.2em;
  color: var(--gold);
  font-size: 0.9rem;
  line-height: 1.4;
}

@media (min-width: 56rem) {
  .briefing { padding-top: 0.6rem; }
}

/* On a phone, what you need between flops comes straight after the bed. */
@media (max-width: 40rem) {
  h2 { font-size: 1.4rem; }
  .briefing p:last-child { font-size: 0.9rem; }
  .buttons, .news { order: -1; }
  .news { min-height: 2.8em; }
}

/* The narrowest phones only have room for four buttons if each icon is over its word. */
@media (max-width: 24rem) {
  .buttons :global(button) {
    flex-direction: column;
    gap: 0.1rem;
    height: auto;
    padding-block: 0.35rem;
  }
}
