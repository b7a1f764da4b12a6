@import "stet/look";

@palette { color: #d9d9d9; gray: neutral; buttons: ink }

:root {
  --font-sans: "Iowan Old Style", "Palatino Linotype", Palatino, Georgia, "Liberation Serif", serif;
  --font-heading: var(--font-sans);
  --font-size: 1rem;
  --radius: 2px;
}

body { background: #070707 }

.theatre {
  display: grid;
  grid-template: minmax(12rem, 1fr) auto / minmax(0, 1fr);
  height: 100dvh;
  background: none;
}

.screen {
  container-type: size;
  display: grid;
  place-items: center;
  margin: 0.6rem 0.6rem 0;
}

canvas {
  width: min(100cqw, 100cqh * 16 / 9);
  height: min(100cqh, 100cqw * 9 / 16);
  cursor: pointer;
  touch-action: none;
  user-select: none;
  -webkit-tap-highlight-color: transparent;
}

.theatre > footer {
  display: flex;
  flex-wrap: wrap;
  align-items: center;
  justify-content: center;
  gap: 0.25rem 1.75rem;
  padding: 0.6rem 1rem;
}

h1 {
  margin: 0;
  font-size: 1rem;
  letter-spacing: 0.16em;
  text-transform: uppercase;
}

.tally {
  margin: 0;
  font-style: italic;
  font-variant-numeric: tabular-nums;
}

.controls {
  display: flex;
  flex-wrap: wrap;
  justify-content: center;
}

/* An upright screen shows a slice of the frame, no narrower than a title card. */
@media (max-aspect-ratio: 9 / 10) {
  canvas { height: min(100cqh, 100cqw * 9 / 7) }
}
