.nightfall { mask-image: linear-gradient(115deg, transparent 36%, black 60%); }
.primary { width: 100%; }

ol { display: grid; gap: 0.7rem; padding: 0; list-style: none; counter-reset: step; }
li { position: relative; margin: 0; padding-inline-start: 2rem; color: var(--soft-ink); counter-increment: step; }
li strong { color: var(--ink); }
li::before {
  content: counter(step);
  position: absolute;
  inset-inline-start: 0.2rem;
  color: var(--lamp);
  font: italic 1.5rem/1 var(--font-heading);
}
