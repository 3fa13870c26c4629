.squares {
  position: absolute;
  inset: 0;
}

button {
  position: absolute;
  min-width: 0;
  min-height: 0;
  padding: 0;
  border: 0;
  border-radius: 14%;
  background: none;
  box-shadow: none;
  cursor: pointer;
  touch-action: manipulation;
  -webkit-tap-highlight-color: transparent;
}

button.taken { cursor: not-allowed; }

button:focus-visible {
  outline: 3px solid white;
  outline-offset: -5px;
  box-shadow: inset 0 0 0 7px var(--night);
}
