@import "stet/look";

@palette { color: #f2b552 }

:root {
  --radius: 12px;
  --font-heading: "Iowan Old Style", "Palatino Linotype", Palatino, Georgia, serif;
  --night: #17143a;
  --moonlight: #f6efe2;
  --dim: #b9b4de;
  --gold: #ffd37a;
}

body {
  background: radial-gradient(ellipse 70% 60% at 38% 25%, #3a3278, transparent), var(--night);
  min-height: 100dvh;
}

.room {
  max-width: 84rem;
  margin-inline: auto;
  padding: 0.75rem 1.5rem;
  color: var(--moonlight);
  background: none;
}

.room > header {
  display: flex;
  align-items: center;
  justify-content: space-between;
  gap: 0.5rem;
  min-height: 2.75rem;
}

h1 {
  margin: 0;
  font-size: clamp(1.1rem, 2.6vw, 1.75rem);
  color: var(--gold);
}

.room > main {
  display: flex;
  justify-content: center;
  align-items: center;
  gap: 2rem;
}

/* The bed is as large as the window's height allows. */
.stage {
  position: relative;
  flex: 0 1 max(26rem, (100dvh - 4.5rem) * 800 / 730);
  min-width: 0;
}

.stage canvas {
  display: block;
  width: 100%;
  aspect-ratio: 800 / 730;
}
