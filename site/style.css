@import "stet/look";

@palette { color: #ffd37a }

:root {
  color-scheme: dark;
  --radius: 12px;
  --font-heading: "Iowan Old Style", "Palatino Linotype", Palatino, Georgia, serif;
  --night: #17143a;
  --dusk: #262156;
  --moonlight: #f6efe2;
  --dim: #b9b4de;
  --gold: #ffd37a;
  --glass: rgb(255 255 255 / 0.07);
}

body {
  background: radial-gradient(ellipse 70% 60% at 38% 25%, #3a3278, transparent), var(--night);
  min-height: 100dvh;
}

.room {
  max-width: 96rem;
  margin-inline: auto;
  padding: 0.75rem 1.5rem;
  color: var(--moonlight);
  background: none;

  /* The look's gray surfaces are tinted to suit the night. */
  --popover: var(--dusk);
  --secondary: #423b82;
  --accent: #524a9c;
  --border: #453f82;
  --muted-foreground: var(--dim);
}

dialog {
  max-width: none;
  background: var(--dusk);
  color: var(--moonlight);
}

dialog > header {
  display: flex;
  align-items: center;
  justify-content: space-between;
}

dialog h2 {
  margin: 0;
  font-size: 1.5rem;
}

.room > header {
  display: flex;
  align-items: center;
  gap: 0.25rem;
  min-height: 2.75rem;
}

@media not (forced-colors: active) {
  .room > header button[aria-pressed="true"]:not(:hover) {
    background: none;
    color: inherit;
  }
}

/* The look gives a pressed or current button the theme's highlight, and the browser then leaves all
   its colors alone. So none of ours may reach one. */
@media (forced-colors: active) {
  button:focus-visible { outline-color: CanvasText; }
  button:disabled { opacity: 1; }
}

h1 {
  margin: 0 auto 0 0;
  font-size: clamp(1.1rem, 2.6vw, 1.75rem);
  color: var(--gold);
}

/* The bed is as large as the window's height allows. */
.room > main {
  display: grid;
  grid-template:
    "stage briefing" auto
    "stage controls" auto
    "stage family" 1fr
    / minmax(0, max(22rem, (100dvh - 4.5rem) * 800 / 730)) 22rem;
  justify-content: center;
  align-items: start;
  gap: 0.9rem 2rem;
}

.stage {
  grid-area: stage;
  position: sticky;

  /* In a low window, the top of the headboard can scroll away to make room for the banner. */
  top: clamp(-2.5rem, 100dvh - 40rem, 0rem);
}

.picture { position: relative; }

.picture canvas {
  display: block;
  width: 100%;
  aspect-ratio: 800 / 730;
}

/* While a night is dealt, the last one is out of sight. Its room is kept, so that nothing jumps. */
.making :is(.picture canvas, .briefing, .score, .goals, .news) { visibility: hidden; }

/* It fades in, so that it doesn't flash by on a night that's ready at once. */
.making-notice {
  position: absolute;
  inset: 0;
  display: grid;
  place-items: center;
  margin: 0;
  color: var(--gold);
  font: 1.75rem var(--font-heading);
  animation: appear 0.3s ease-in;
}

@keyframes appear {
  from { opacity: 0; }
}

@media (max-width: 56rem) and (orientation: portrait), (max-width: 40rem) {
  .room { padding-inline: 0.75rem; }
  .room > header button { padding-inline: 0.5rem; }

  .room > main {
    grid-template: "briefing" "stage" "controls" "family" / minmax(0, 42rem);
    gap: 0.6rem;
  }

  .stage {
    position: static;
    margin-inline: -0.6rem;
  }

  /* In a squarish window, the bed leaves room for the header and the briefing above it. */
  @media (min-width: 25rem) {
    .stage {
      justify-self: center;
      width: min(100% + 1.2rem, (100svh - 13rem) * 800 / 730);
    }
  }
}

/* On a phone that's held sideways, the bed stays put and has the window's whole height. The rest
   scrolls by beside it, with the banner first. */
@media (max-height: 30rem) and (orientation: landscape) {
  .room {
    --bed: min(100svh * 800 / 730, 100vw - 17rem);
    max-width: calc(var(--bed) + 34rem);
    padding: 0.25rem 0.5rem 0.75rem calc(var(--bed) + 0.75rem);
  }

  .room > header button { padding-inline: 0.5rem; }
  .room > header .wide-only { display: none; }
  h1 { font-size: 1rem; }

  .room > main {
    grid-template: "stage" "briefing" "controls" "family" / minmax(0, 1fr);
    gap: 0.4rem;
  }

  .stage {
    position: static;
    width: 100%;
    margin: 0;
  }

  .picture {
    position: fixed;
    top: calc((100svh - var(--bed) * 730 / 800) / 2);
    width: var(--bed);
    margin-inline-start: calc(-0.5rem - var(--bed));
  }
}
