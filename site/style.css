@import "stet/look";

@palette { color: #ffd37a }

:root {
  color-scheme: dark;
  --radius: 12px;
  --font-heading: "Iowan Old Style", "Palatino Linotype", Palatino, Georgia, serif;
  --night: #17143a;
  --dusk: #262156;
  --moonlight: #f6efe2;
  --dim: #b9b4de;
  --gold: #ffd37a;
  --glass: rgb(255 255 255 / 0.07);
}

body {
  background: radial-gradient(ellipse 70% 60% at 38% 25%, #3a3278, transparent), var(--night);
  min-height: 100dvh;
}

.room {
  max-width: 96rem;
  margin-inline: auto;
  padding: 0.75rem 1.5rem;
  color: var(--moonlight);
  background: none;

  /* The look's gray surfaces are tinted to suit the night. */
  --popover: var(--dusk);
  --secondary: #423b82;
  --accent: #524a9c;
  --border: #453f82;
  --muted-foreground: var(--dim);
}

dialog {
  max-width: none;
  background: var(--dusk);
  color: var(--moonlight);
}

dialog > header {
  display: flex;
  align-items: center;
  justify-content: space-between;
}

dialog h2 {
  margin: 0;
  font-size: 1.5rem;
}

.room > header {
  display: flex;
  align-items: center;
  gap: 0.25rem;
  min-height: 2.75rem;
}

@media not (forced-colors: active) {
  .room > header button[aria-pressed="true"]:not(:hover) {
    background: none;
    color: inherit;
  }
}

/* The look gives a pressed or current button the theme's highlight, and the browser then leaves all
   its colors alone. So none of ours may reach one. */
@media (forced-colors: active) {
  button:focus-visible { outline-color: CanvasText; }
  button:disabled { opacity: 1; }
}

h1 {
  margin: 0 auto 0 0;
  font-size: clamp(1.1rem, 2.6vw, 1.75rem);
  color: var(--gold);
}

/* The page has three layouts. In this first one the panel is beside the bed, which is as large as
   the window's height allows. --picture-ratio is the picture's "width / height", from surface.stet. */
.room > main {
  --panel-width: 22rem;
  --least-bed-width: 22rem;

  /* The header is 2.75rem high, the room has 0.75rem above and below, and 0.25rem is spare. */
  --bed-height: calc(100dvh - 4.5rem);

  display: grid;
  grid-template:
    "stage briefing" auto
    "stage controls" auto
    "stage family" 1fr
    / minmax(0, max(var(--least-bed-width), var(--bed-height) * var(--picture-ratio)))
      var(--panel-width);
  justify-content: center;
  align-items: start;
  gap: 0.9rem 2rem;
}

.stage {
  grid-area: stage;
  position: sticky;

  /* In a window that's under 40rem high, up to 2.5rem of the headboard can scroll away to make room
     for the banner. */
  top: clamp(-2.5rem, 100dvh - 40rem, 0rem);
}

.picture { position: relative; }

.picture canvas {
  display: block;
  width: 100%;
  aspect-ratio: var(--picture-ratio);
}

/* While a night is dealt, the last one is out of sight. Its room is kept, so that nothing jumps. */
.making :is(.picture canvas, .briefing, .score, .goals, .news) { visibility: hidden; }

/* It fades in, so that it doesn't flash by on a night that's ready at once. */
.making-notice {
  position: absolute;
  inset: 0;
  display: grid;
  place-items: center;
  margin: 0;
  color: var(--gold);
  font: 1.75rem var(--font-heading);
  animation: appear 0.3s ease-in;
}

@keyframes appear {
  from { opacity: 0; }
}

/* The second layout is one column. It's for an upright tablet, and for any window so narrow that the
   panel would leave little room for the bed. */
@media (max-width: 56rem) and (orientation: portrait), (max-width: 40rem) {
  .room { padding-inline: 0.75rem; }
  .room > header button { padding-inline: 0.5rem; }

  .room > main {
    grid-template: "briefing" "stage" "controls" "family" / minmax(0, 42rem);
    gap: 0.6rem;
  }

  .stage {
    position: static;
    margin-inline: -0.6rem;
  }

  /* In a squarish window, the bed leaves room for what's above it. A narrow phone's bed needs the
     whole width, which is the column's and the two margins that it reaches into. */
  @media (min-width: 25rem) {
    .stage {
      --header-and-briefing: 13rem;

      justify-self: center;
      width: min(100% + 1.2rem, (100svh - var(--header-and-briefing)) * var(--picture-ratio));
    }
  }
}

/* The third layout is for a phone that's held sideways. The bed stays put and has the window's whole
   height, and the rest scrolls by beside it, with the banner first. All its rules are here, and those
   that begin with `main` do so to outrank a view's own sheet, which comes later. */
@media (max-height: 30rem) and (orientation: landscape) {
  .room {
    /* The width that's beside the bed, with its padding. The least holds the four buttons in a row,
       and the most keeps lines short enough to read. */
    --least-beside-bed: 17rem;
    --most-beside-bed: 34rem;
    --bed-width: min(100svh * var(--picture-ratio), 100vw - var(--least-beside-bed));

    max-width: calc(var(--bed-width) + var(--most-beside-bed));
    padding: 0.25rem 0.5rem 0.75rem calc(var(--bed-width) + 0.75rem);
  }

  .room > header button { padding-inline: 0.5rem; }
  .room > header .wide-only { display: none; }
  h1 { font-size: 1rem; }

  .room > main {
    grid-template: "stage" "briefing" "controls" "family" / minmax(0, 1fr);
    gap: 0.4rem;
  }

  .stage {
    position: static;
    width: 100%;
    margin: 0;
  }

  .picture {
    position: fixed;
    top: calc((100svh - var(--bed-width) / (var(--picture-ratio))) / 2);
    width: var(--bed-width);
    margin-inline-start: calc(-0.5rem - var(--bed-width));
  }

  /* There's no room under the bed here, so the banner is beside it. */
  main .ending {
    margin: 0;
    gap: 0.4rem 0.75rem;
    padding: 0.5rem 0.7rem;
  }

  /* At this end, a double tap's second half can't land on Restart. */
  main .ending button { margin-inline-start: auto; }

  main .briefing { padding-top: 0; }
  main .controls { padding: 0.5rem; }

  /* The panel is as compact as panel.css makes it on an upright phone. */
  main .briefing h2 { font-size: 1.4rem; }
  main .briefing p:last-child { font-size: 0.9rem; }
  main :is(.buttons, .news) { order: -1; }
  main .news { min-height: 2.8em; }

  /* On the smaller phones, the four buttons only fit if each icon is over its word. */
  @media (max-width: 50rem) {
    main .buttons button {
      flex-direction: column;
      gap: 0.1rem;
      height: auto;
      padding-block: 0.35rem;
    }
  }
}
