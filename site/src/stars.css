.stars {
  color: #7d76b8;
  white-space: nowrap;
}

.earned { color: var(--gold); }
.earned :global(svg) { fill: currentColor; }

@media (forced-colors: active) {
  .stars, .earned { color: inherit; }
}
