.nightfall { mask-image: linear-gradient(115deg, transparent 36%, black 60%); }
.primary { width: 100%; }

.questions .row { gap: 0.35rem; }
.questions button { flex: 1 1 auto; padding-inline: 0.5rem; }
.questions p { margin: 0.4rem 0 0; }

/* On a short phone the picture gives up some room, so that Begin is still in view. */
@media (orientation: portrait) {
  .map { width: clamp(14rem, 100dvh - 27.5rem, 100%); margin-inline: auto; }
}

ol { display: grid; gap: 0.7rem; padding: 0; list-style: none; counter-reset: step; }
li { position: relative; margin: 0; padding-inline-start: 2rem; color: var(--soft-ink); counter-increment: step; }
li strong { color: var(--ink); }
li::before {
  content: counter(step);
  position: absolute;
  inset-inline-start: 0.2rem;
  color: var(--lamp);
  font: italic 1.5rem/1 var(--font-heading);
}
