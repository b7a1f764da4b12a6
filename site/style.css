@import "stet/look";

@palette { color: #d9d9d9; gray: neutral; buttons: ink }

:root {
  --font-sans: "Iowan Old Style", "Palatino Linotype", Palatino, Georgia, "Liberation Serif", serif;
  --font-heading: var(--font-sans);
  --font-size: 1rem;
  --radius: 2px;
}

body { background: #070707 }

.theatre {
  display: grid;
  grid-template: minmax(12rem, 1fr) auto / minmax(0, 1fr);
  height: 100dvh;
  background: none;
}

.screen {
  container-type: size;
  display: grid;
  place-content: center;
  place-items: center;
  margin: 0.6rem 0.6rem 0;
}

canvas {
  width: min(100cqw, 100cqh * 16 / 9);
  height: min(100cqh, 100cqw * 9 / 16);
  cursor: pointer;
  touch-action: none;
  user-select: none;
  -webkit-tap-highlight-color: transparent;
}

.theatre > footer {
  display: grid;
  grid-template-columns: auto 1fr auto;
  align-items: center;
  gap: 0 1.25rem;
  width: min(100%, 88rem);
  margin-inline: auto;
  padding: 0.3rem 1.25rem 0.5rem;

  p { margin: 0 }
}

.marquee {
  display: grid;
  grid-template-columns: auto auto;
  justify-content: space-between;
  column-gap: 1rem;
  color: #aaa;
  font-size: 0.85rem;
  font-variant-numeric: tabular-nums;
}

h1 {
  grid-column: span 2;
  margin: 0;
  color: #eee;
  font-size: 1rem;
  letter-spacing: 0.2em;
  text-transform: uppercase;
}

/* There's always room for two lines, so that a new prompt doesn't move the picture. */
.prompt {
  align-content: center;
  height: 2.3em;
  font-size: clamp(1rem, 1.5vw, 1.25rem);
  font-style: italic;
  line-height: 1.15;
  text-align: center;
}

.controls {
  display: flex;
  flex-wrap: wrap;
  justify-content: center;

  [aria-pressed="false"] { color: #aaa }
}

@media (max-width: 52rem) {
  .theatre > footer { grid-template-columns: auto 1fr; padding-inline: 0.5rem }
  .controls { grid-column: 1 / -1 }
  .controls button { padding-inline: 0.5rem }
}

.pan-hint { display: none; margin: 0; color: #aaa; font-size: 0.85rem }

/* An upright screen shows a slice of the frame. */
@media (max-aspect-ratio: 9 / 10) {
  canvas { height: min(100cqh - 1.5rem, 100cqw * 1.6) }
  .pan-hint { display: block }
  .theatre > footer { grid-template-columns: 1fr; justify-items: center }
}

.program {
  width: min(52rem, 100vw - 1.5rem);
  max-width: none;
  border: 5px double #ddd;

  header {
    display: flex;
    align-items: center;
    justify-content: space-between;
  }

  table { min-width: 0 }
  td { white-space: normal }
  h2 { font-size: 1.7rem; font-style: italic }

  h3 {
    margin-top: 1.5rem;
    font-size: 0.9rem;
    letter-spacing: 0.16em;
    text-transform: uppercase;
  }
}

.scenes {
  display: grid;
  grid-template-columns: repeat(auto-fit, minmax(min(20rem, 100%), 1fr));
  gap: 0.5rem 1.5rem;
  padding: 0;
  color: #aaa;

  li {
    display: grid;
    grid-template-columns: auto 1fr;
    align-items: center;
    column-gap: 0.75rem;
    margin: 0;
  }

  svg { grid-row: span 2; font-size: 1.3rem }
  strong { font-style: italic }
  .done { color: #fff }
}
