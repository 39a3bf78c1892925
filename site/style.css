@import "stet/look";

@palette { color: #b4532a }

:root {
  --font-heading: Georgia, "Liberation Serif", serif;
  --radius: 12px;
  --paper: #fbf3e2;
  --ink: #43302b;
  color-scheme: light;
}

html,
body,
main {
  background: var(--paper);
  color: var(--ink);
}

/* The title, the picture and its controls fill the window, and the rest of the page is below. */
.toy {
  display: grid;
  grid-template: auto minmax(0, 1fr) auto / minmax(0, 1fr);
  height: min(100dvh, max(44rem, 42vw + 10rem));
}

.toy > header {
  display: flex;
  align-items: center;
  gap: 0.25rem 1.5rem;
  padding: 0.6rem 1.25rem;
}

h1 {
  margin: 0;
  font-size: 1.7rem;
  font-style: italic;
  white-space: nowrap;
}

.hint {
  flex: 1;
  margin: 0;
  font-size: 1.05rem;
}

.hint strong { color: #a3441f; }

.score {
  display: flex;
  align-items: center;
  gap: 0.35rem;
  color: inherit;
  font-weight: 600;
  text-decoration: none;
  white-space: nowrap;
}

.score svg,
.found svg {
  color: #a86d00;
  fill: #fccc18;
}

.stage {
  position: relative;
}

canvas {
  position: absolute;
  width: 100%;
  height: 100%;
  touch-action: none;
  user-select: none;
}

canvas:focus-visible { outline-offset: -3px; }
canvas.can-grab { cursor: grab; }
canvas.grabbing { cursor: grabbing; }

.look {
  position: absolute;
  top: 22%;
  width: 2.6rem;
  height: 2.6rem;
  border-radius: 50%;
  background: #fffdf6;
}

.look.left { left: 0.4rem; }
.look.right { right: 0.4rem; }

.toolbar {
  display: flex;
  flex-wrap: wrap;
  align-items: center;
  gap: 0.6rem 1.25rem;
  padding: 0.75rem 1.25rem;
}

.chosen {
  display: flex;
  align-items: center;
  gap: 0.75rem;
  width: 16.5rem;
  font-variant-numeric: tabular-nums;
}

.chosen small {
  display: block;
  font-size: 0.875rem;
  white-space: nowrap;
}

/* A small sponge that fills from the bottom, with holes to match its grain. */
.gauge {
  position: relative;
  display: flex;
  flex: none;
  align-items: end;
  width: 3.9rem;
  height: 2.6rem;
  overflow: hidden;
  border: 2px solid var(--ink);
  border-radius: 9px;
}

.gauge.coarse { --hole: 19px; background: #e9c894; }
.gauge.medium { --hole: 12px; background: #f5e0b4; }
.gauge.fine { --hole: 6px; background: #fdf5e0; }
.gauge.sack { --hole: 3px; background: #b99b6e; }
.gauge > div { width: 100%; }
.gauge.sack > div { background: white; }

.gauge::after {
  content: "";
  position: absolute;
  inset: 0;
  background: radial-gradient(rgb(70 35 15 / 0.27) 30%, transparent 36%) center / var(--hole) var(--hole);
}

.grips,
.errands {
  display: flex;
  gap: 0.5rem;
}

.errands { margin-inline-start: auto; }
.errands > button:first-child { background: #bfe3ec; }

.toolbar button {
  min-height: 2.9rem;
  font-size: 1rem;
  white-space: nowrap;
}

.grips button {
  min-width: 9.5rem;
  font-size: 1.1rem;
  touch-action: none;
  user-select: none;
  transition: scale 0.25s;
}

.grips button.gripping { scale: 1.04 0.86; }

/* Toasts go in the sky, where they cover nothing. */
.toasts { --toasts-inset: 4.25rem auto auto 1rem; }

.below {
  display: grid;
  grid-template-columns: repeat(auto-fit, minmax(min(100%, 26rem), 1fr));
  gap: 2.5rem 3.5rem;
  max-width: 76rem;
  margin-inline: auto;
  padding: 1.5rem 1.25rem 4rem;
  font-size: 1rem;
}

h2 {
  margin: 0 0 0.75rem;
  font-family: var(--font-heading);
  font-size: 1.5rem;
  font-style: italic;
}

#things-to-try { grid-column: 1 / -1; }

.discoveries {
  display: grid;
  grid-template-columns: repeat(auto-fit, minmax(min(100%, 19rem), 1fr));
  gap: 0.75rem;
  margin: 0;
  padding: 0;
}

.discoveries li {
  display: flex;
  gap: 0.75rem;
  margin: 0;
  padding: 0.8rem 1rem;
  border-radius: var(--radius);
  background: #fffdf6;
}

.discoveries li.found { background: #fdeeb5; }
.discoveries svg { flex: none; width: 1.5rem; height: 1.5rem; }
.discoveries li:not(.found) svg { color: #b9a78f; }
.discoveries p { margin: 0; }

.fable p,
.census p {
  margin: 0 0 1.25rem;
  line-height: 1.55;
}

.fable dl { margin-bottom: 1rem; }
.census { container-type: inline-size; font-variant-numeric: tabular-nums; }
.census table { table-layout: auto; width: 100%; }
.census :is(th, td) { padding-inline: 1.2cqi; font-size: clamp(0.75rem, 3.3cqi, 1em); background: #fffdf6; }
.census td:first-child { white-space: normal; }
.census tbody tr:last-child { font-weight: 700; }

@media (hover: none), (max-width: 40rem) {
  .grips kbd { display: none; }
}

/* The toolbar is still one row here, if the errands close up. */
@media (72rem < width <= 78rem) {
  .toolbar { column-gap: 0.75rem; }
  .errands { gap: 0; }
  .errands button { padding-inline: 0.55rem; font-size: 0.9rem; }
}

/* The toolbar has a second row, and both reach right across. */
@media (max-width: 72rem) {
  .toy { --errands-row: 3.5rem; }
  .grips { flex: 1; }
  .grips button { flex: 1; min-width: 0; }
  .errands { flex-basis: 100%; justify-content: space-between; }
}

@media (max-width: 68rem) {
  .toy { height: min(100dvh, 50rem); }

  .toy > header { flex-wrap: wrap; justify-content: space-between; padding-block: 0.5rem 0.25rem; }
  .hint { order: 1; flex-basis: 100%; font-size: 0.95rem; line-height: 1.3; }
  .toasts { --toasts-inset: 5.75rem auto auto 1rem; }
}

@media (max-width: 44rem) {
  .toy { --errands-row: 3.1rem; }
  h1 { font-size: 1.35rem; }

  /* The hint keeps one height, so that the picture doesn't jump when it changes. */
  .hint { min-height: 2lh; }
  .toy > header, .toolbar, .below { padding-inline: 0.75rem; }
  .toolbar { gap: 0.5rem; padding-block: 0.5rem; }
  .errands { gap: 0; }
  .errands button { min-height: 2.6rem; padding-inline: 0.5rem; font-size: 0.875rem; }
  .census :is(th, td) { padding-inline: 0.2rem; }
}

/* A phone has no room for these on one line each. */
@media (max-width: 31rem) {
  .errands button:not(.icon) { flex: 0 1 auto; padding-block: 0; line-height: 1.15; white-space: normal; }
}

@media (max-width: 23.25rem) {
  .hint { min-height: 3lh; }
  .toasts { --toasts-inset: 6.75rem auto auto 1rem; }
  .errands button:not(.icon) { padding-inline: 0.3rem; }
  .census :is(th, td) { padding-inline: 0.12rem; }
}

/* In a short window, the errands go below the screen before the picture gets too small. */
@media (max-height: 32rem) {
  .toy { height: clamp(100dvh, 28rem, 100dvh + var(--errands-row, 0rem)); }
  .toy > header { row-gap: 0; padding-block: 0.25rem; }
  h1 { font-size: 1.2rem; }
  .hint { min-height: 2lh; font-size: 0.85rem; line-height: 1.3; }
  .toasts { --toasts-inset: 3.75rem auto auto 0.5rem; }
}

/* On a phone that's on its side, the picture and the grips need all the height. */
@media (max-height: 32rem) and (min-width: 35.5rem) {
  .toy { height: calc(100dvh + var(--errands-row, 0rem)); }
  .toy > header { flex-wrap: nowrap; column-gap: 1rem; }
  .hint { order: 0; flex-basis: 0; align-content: center; }
  .toasts { --toasts-inset: 2.25rem auto auto 0.5rem; }
}
