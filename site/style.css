@import "stet/look";

@palette { color: #ffd37a }

:root {
  color-scheme: dark;
  --radius: 12px;
  --font-heading: "Iowan Old Style", "Palatino Linotype", Palatino, Georgia, serif;
  --night: #17143a;
  --dusk: #262156;
  --moonlight: #f6efe2;
  --dim: #b9b4de;
  --gold: #ffd37a;
  --glass: rgb(255 255 255 / 0.07);
}

body {
  background: radial-gradient(ellipse 70% 60% at 38% 25%, #3a3278, transparent), var(--night);
  min-height: 100dvh;
}

.room {
  max-width: 96rem;
  margin-inline: auto;
  padding: 0.75rem 1.5rem;
  color: var(--moonlight);
  background: none;

  /* The look's gray surfaces are tinted to suit the night. */
  --popover: var(--dusk);
  --secondary: #423b82;
  --accent: #524a9c;
  --border: #453f82;
  --muted-foreground: var(--dim);
}

dialog {
  max-width: none;
  background: var(--dusk);
  color: var(--moonlight);
}

dialog > header {
  display: flex;
  align-items: center;
  justify-content: space-between;
}

dialog h2 {
  margin: 0;
  font-size: 1.5rem;
}

.room > header {
  display: flex;
  align-items: center;
  gap: 0.25rem;
  min-height: 2.75rem;
}

@media not (forced-colors: active) {
  .room > header button[aria-pressed="true"]:not(:hover) {
    background: none;
    color: inherit;
  }
}

/* The look gives a pressed or current button the theme's highlight, and the browser then leaves all
   its colors alone. So none of ours may reach one. */
@media (forced-colors: active) {
  button:focus-visible { outline-color: CanvasText; }
  button:disabled { opacity: 1; }
}

h1 {
  margin: 0 auto 0 0;
  font-size: clamp(1.1rem, 2.6vw, 1.75rem);
  color: var(--gold);
}

/* The bed is as large as the window's height allows. */
.room > main {
  display: grid;
  grid-template:
    "stage briefing" auto
    "stage controls" auto
    "stage family" 1fr
    / minmax(0, max(22rem, (100dvh - 4.5rem) * 800 / 730)) 22rem;
  justify-content: center;
  align-items: start;
  gap: 0.9rem 2rem;
}

.stage {
  grid-area: stage;
  position: sticky;
  top: 0;
}

.picture { position: relative; }

.picture canvas {
  display: block;
  width: 100%;
  aspect-ratio: 800 / 730;
}

/* While a night is dealt, the last one is out of sight. Its room is kept, so that nothing jumps. */
.making :is(.picture canvas, .briefing, .score, .goals, .news) { visibility: hidden; }

/* It fades in, so that it doesn't flash by on a night that's ready at once. */
.making-notice {
  position: absolute;
  inset: 0;
  display: grid;
  place-items: center;
  margin: 0;
  color: var(--gold);
  font: 1.75rem var(--font-heading);
  animation: appear 0.3s ease-in;
}

@keyframes appear {
  from { opacity: 0; }
}

@media (max-width: 56rem) and (orientation: portrait), (max-width: 40rem) {
  .room { padding-inline: 0.75rem; }
  .room > header button { padding-inline: 0.5rem; }

  .room > main {
    grid-template: "briefing" "stage" "controls" "family" / minmax(0, 42rem);
    gap: 0.6rem;
  }


  .stage {
    position: relative;
    margin-inline: -0.6rem;
  }
}
