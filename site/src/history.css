.history { display: grid; grid-column: 1 / -1; grid-template-columns: minmax(0, 1fr); gap: 0.9rem; padding-bottom: 3rem; }
.standings { display: grid; grid-template-columns: repeat(auto-fit, minmax(min(100%, max(24rem, 40%)), 1fr)); gap: 1.75rem 3rem; margin-bottom: 0.75rem; }
.standing { display: grid; grid-template-columns: minmax(0, 1fr); gap: 0.7rem; align-content: start; }
h3 { margin: 0; font: 600 1.05rem var(--font-sans); }
details h3 { margin-block: 1.25rem 0.5rem; }

.verdict { margin: 0; font: italic 1.35rem var(--font-heading); }
.caveat { max-width: 44rem; margin: 0; }

.unread { grid-column: 1 / -1; justify-content: space-between; padding: 0.6rem 1rem; border: 1px solid var(--lamp); border-radius: 10px; }
.unread p { margin: 0; }

.beads { display: grid; gap: 0.4rem; margin: 0; padding: 0; list-style: none; }
.beads li { display: flex; flex-wrap: wrap; gap: 0.1rem 1rem; margin: 0; }
.beads li > :first-child { flex: 0 0 17.5rem; }
.string { display: flex; flex: 1 1 12rem; flex-wrap: wrap; align-items: center; gap: 0.35rem; }
.string i { width: 0.9rem; height: 0.9rem; border-radius: 50%; background: currentColor; box-shadow: 0 0 0.5rem -1px; }
.tied { color: var(--soft-ink); }

details { max-width: 44rem; padding: 0.4rem 1rem; border-radius: 10px; background: var(--night); }
details > button { margin-block: 1rem 0.6rem; }

@media (forced-colors: active) {
  .string i { forced-color-adjust: none; outline: 1px solid CanvasText; box-shadow: none; }
}
