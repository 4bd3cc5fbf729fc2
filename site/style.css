@import "stet/look";

@palette { color: #7a5fd0 }

:root {
  --font-heading: "Iowan Old Style", "Palatino Linotype", Palatino, Georgia, "Liberation Serif", serif;
  --font-size: 16px;
  --radius: 10px;
  --night: #17142b;
  --ink: #f6eedd;
  --soft-ink: #bdb4d2;
  --rule: #ffffff22;
  --lamp: #f8c174;
  --way: #1668d8;
  --featured: #74b6ff;
  --foil: #f8c174;
  --map-size: max(18rem, min(100dvh - 6rem, 100vw - 27rem, 60rem));
}

html { background: var(--night); }

body {
  min-height: 100dvh;
  background: linear-gradient(var(--night), #241b3d 65%, #3d2445);
  color: var(--ink);
}

/* Dialogs, toasts and the table take their colors from these. */
.dark {
  --background: var(--night);
  --foreground: var(--ink);
  --card: #2a2247;
  --popover: #2a2247;
  --muted-foreground: var(--soft-ink);
  --ring: var(--ink);
}

h1, h2, h3 { font-family: var(--font-heading); font-weight: 400; letter-spacing: 0; }
h1 em, h2 em { color: var(--lamp); }

.page { display: flow-root; width: calc(var(--map-size) + 24rem); max-width: 100%; margin-inline: auto; background: none; color: inherit; }

button { background-color: #ffffff1a; color: var(--ink); }
button:hover { background-color: #ffffff2b; }
button.ghost:not(:hover) { background-color: transparent; }
button[aria-pressed="true"] { background-color: var(--ink); color: var(--night); }
button.primary { background-color: var(--lamp); color: var(--night); font-weight: 600; }
button.primary:hover { background-color: #ffd494; }

.masthead { display: flex; align-items: center; justify-content: space-between; gap: 1rem; height: 4.25rem; }
.lanterns { display: flex; align-items: center; gap: 0.45rem; color: var(--soft-ink); font-size: 0.9rem; }
.lanterns span { margin-inline-end: 0.3rem; white-space: nowrap; }
.lanterns i { width: 0.6rem; height: 0.6rem; border: 1px solid var(--soft-ink); border-radius: 50%; }
.lanterns i.lit { border-color: var(--lamp); background: var(--lamp); box-shadow: 0 0 0.5rem var(--lamp); }
.masthead .row { flex-wrap: nowrap; }
.masthead h1, .masthead p { margin: 0; }
.masthead h1 { font-size: 1.6rem; white-space: nowrap; }

/* A stage has a square map, and a panel beside it. */
.stage { display: grid; grid-template-columns: var(--map-size) 1fr; gap: 2.5rem; align-items: center; }

.map {
  position: relative;
  aspect-ratio: 1;
  overflow: hidden;
  border-radius: 14px;
  box-shadow: 0 1rem 3rem #0007;
  user-select: none;
}
.map > * { position: absolute; inset: 0; width: 100%; height: 100%; forced-color-adjust: none; }
.board { cursor: crosshair; touch-action: none; }
.board:focus-visible { outline: 2px solid var(--soft-ink); outline-offset: 3px; }

/* The marks have a layer of their own, so that moving one doesn't repaint every roof. */
.marks { will-change: transform; }

/* In any theme the blank is about as bright as the maps, which makes the blinking easier on the eyes. */
.blank { display: grid; place-items: center; background: #8a7480; font: 2.5rem var(--font-heading); }
.glimpse { opacity: 0; will-change: opacity; }
.glimpse[data-showing="true"] { opacity: 1; }

.panel { position: relative; display: flex; flex-direction: column; gap: 1.1rem; min-width: 0; }
.panel h2 { font-size: 2.2rem; line-height: 1.1; }
.panel > * { margin-block: 0; }
.panel button.primary { min-height: 3rem; font-size: 1.05rem; }
.figure { font: 2.6rem/1 var(--font-heading); font-variant-numeric: lining-nums tabular-nums; }
.figure small { font: 1rem var(--font-sans); color: var(--soft-ink); }
.chapter { margin: 0 0 0.5rem; padding-top: 1.5rem; border-top: 1px solid var(--rule); font-size: 1.7rem; }
.lead { max-width: 44rem; margin: 0; color: var(--soft-ink); }
.hint { color: var(--soft-ink); font-size: 0.9rem; }
.hint[role="status"] { min-height: 3em; }
.nudge { color: var(--lamp); }
.featured { color: var(--featured); }
.foil { color: var(--foil); }
h2:focus-visible { outline: none; }

/* A high-contrast theme takes away every fill that isn't one of its own colors. */
@media (forced-colors: active) {
  .lanterns i.lit { background: CanvasText; }
  button[aria-pressed="true"] { background-color: Highlight; color: HighlightText; }
}

/* On a small screen the way on stays in view, and what's only nice to have goes below it. */
@media (max-width: 46rem), (max-height: 34rem), (orientation: portrait) {
  .page { padding: 0 0.75rem 2rem; }
  .masthead { height: 3.25rem; }
  .masthead h1 { font-size: 1.2rem; }
  .lanterns i { display: none; }
  .stage { gap: 1rem; align-items: start; }
  .panel { gap: 0.75rem; }
  .panel h2 { font-size: 1.6rem; }
  .figure { font-size: 1.8rem; }
  .panel > .primary { position: sticky; bottom: 0.5rem; }
  .panel > .extra { order: 1; }
}

/* A phone on its side keeps the panel beside the map. */
@media (max-width: 46rem) and (orientation: landscape), (max-height: 34rem) and (orientation: landscape) {
  :root { --map-size: max(12rem, min(100dvh - 3.75rem, 100vw - 19rem)); }
}

@media (orientation: portrait), (max-width: 32rem) {
  .page { width: max(18rem, min(100vw, 68dvh)); }
  .stage { grid-template-columns: 1fr; }
}
