@import "stet/look";

@palette { color: #b4532a }

:root {
  --font-heading: Georgia, "Liberation Serif", serif;
  --radius: 12px;
  --paper: #fbf3e2;
  --ink: #43302b;
  color-scheme: light;
}

html,
body {
  background: var(--paper);
  color: var(--ink);
}

/* The title, the picture and its controls fill the window, and the rest of the page is below. */
.toy {
  display: grid;
  grid-template: auto minmax(16rem, 1fr) auto / minmax(0, 1fr);
  height: min(100dvh, max(44rem, 42vw + 10rem));
}

.toy > header {
  display: flex;
  align-items: center;
  gap: 0.25rem 1.5rem;
  padding: 0.6rem 1.25rem;
}

h1 {
  font-size: 1.7rem;
  font-style: italic;
  white-space: nowrap;
}

.stage {
  position: relative;
}

canvas {
  position: absolute;
  width: 100%;
  height: 100%;
  touch-action: none;
  user-select: none;
}
