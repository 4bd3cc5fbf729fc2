.close-ups { display: grid; grid-template-columns: 1fr 1fr; gap: 0.75rem; }
figure { margin: 0; }
figure svg { display: block; width: 100%; border-radius: 10px; }
figcaption { margin-top: 0.3rem; color: var(--soft-ink); font-size: 0.85rem; }
