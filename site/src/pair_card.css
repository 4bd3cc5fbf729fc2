.pair { display: grid; gap: 0.8rem; align-content: start; }
h3 { margin: 0.2rem 0 0; font-size: 1.35rem; }
p { margin: 0; }

.veil, .shade { fill: #17142b99; }
.orbit, .crosshair { fill: none; stroke: white; stroke-width: 6; stroke-opacity: 0.75; }
.orbit { stroke-dasharray: 22 22; }
.ring { fill: none; stroke: currentColor; stroke-width: 14; }
.patch, .half { fill: currentColor; }

.result { display: flex; justify-content: space-between; gap: 1rem; }
.bar { min-width: 3px; height: 0.5rem; margin-block: 0.25rem; border-radius: 3px; background: currentColor; }
.bar.missed { background: repeating-linear-gradient(135deg, currentColor 0 3px, transparent 3px 7px); }

/* A high-contrast theme gives all text one color, so each change's name gets a ring of its own. */
@media (forced-colors: active) {
  .bar, .result span::before { forced-color-adjust: none; outline: 1px solid CanvasText; }
  .result span::before {
    content: "";
    display: inline-block;
    box-sizing: border-box;
    width: 1em;
    height: 1em;
    margin-inline-end: 0.4em;
    border: 0.25em solid;
    border-radius: 50%;
    background: var(--night);
    vertical-align: -0.125em;
  }
}
