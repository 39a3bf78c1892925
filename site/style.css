@import "stet/look";

@palette { color: #b4532a }

:root {
  --font-heading: Georgia, "Liberation Serif", serif;
  --radius: 12px;
  --paper: #fbf3e2;
  --ink: #43302b;
  color-scheme: light;
}

html,
body,
main {
  background: var(--paper);
  color: var(--ink);
}

/* The title, the picture and its controls fill the window, and the rest of the page is below. */
.toy {
  display: grid;
  grid-template: auto minmax(16rem, 1fr) auto / minmax(0, 1fr);
  height: min(100dvh, max(44rem, 42vw + 10rem));
}

.toy > header {
  display: flex;
  align-items: center;
  gap: 0.25rem 1.5rem;
  padding: 0.6rem 1.25rem;
}

h1 {
  font-size: 1.7rem;
  font-style: italic;
  white-space: nowrap;
}

.stage {
  position: relative;
}

canvas {
  position: absolute;
  width: 100%;
  height: 100%;
  touch-action: none;
  user-select: none;
}

canvas:focus-visible { outline-offset: -3px; }
canvas.can-grab { cursor: grab; }
canvas.grabbing { cursor: grabbing; }

.toolbar {
  display: flex;
  flex-wrap: wrap;
  align-items: center;
  gap: 0.6rem 1.25rem;
  padding: 0.75rem 1.25rem;
}

.chosen {
  display: flex;
  align-items: center;
  gap: 0.75rem;
  width: 16.5rem;
  font-variant-numeric: tabular-nums;
}

.chosen small {
  display: block;
  font-size: 0.875rem;
}

/* A small sponge that fills from the bottom, with holes to match its grain. */
.gauge {
  position: relative;
  display: flex;
  flex: none;
  align-items: end;
  width: 3.9rem;
  height: 2.6rem;
  overflow: hidden;
  border: 2px solid var(--ink);
  border-radius: 9px;
}

.gauge.coarse { --hole: 19px; background: #e9c894; }
.gauge.medium { --hole: 12px; background: #f5e0b4; }
.gauge.fine { --hole: 6px; background: #fdf5e0; }
.gauge > div { width: 100%; }

.gauge::after {
  content: "";
  position: absolute;
  inset: 0;
  background: radial-gradient(rgb(70 35 15 / 0.27) 30%, transparent 36%) center / var(--hole) var(--hole);
}

.grips,
.errands {
  display: flex;
  gap: 0.5rem;
}

.errands { margin-inline-start: auto; }

.toolbar button {
  min-height: 2.9rem;
  font-size: 1rem;
  white-space: nowrap;
}

.grips button {
  min-width: 9.5rem;
  font-size: 1.1rem;
  touch-action: none;
  user-select: none;
  transition: scale 0.25s;
}

.grips button.gripping { scale: 1.04 0.86; }

.toasts { --toasts-inset: auto 1rem 5.5rem auto; }

@media (hover: none), (max-width: 40rem) {
  .grips kbd { display: none; }
}
