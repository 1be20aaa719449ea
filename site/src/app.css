.bar, main {
  box-sizing: border-box;
  width: 100%;
  max-width: 78rem;
  margin-inline: auto;
  padding-inline: clamp(0.75rem, 3vw, 2rem);
}

.bar { display: flex; flex-wrap: wrap; align-items: center; gap: 0.5rem; padding-block: 0.9rem }

.name {
  display: flex;
  align-items: center;
  gap: 0.5rem;
  margin-inline-end: auto;
  color: var(--primary-text);
  font-family: var(--font-heading);
  font-size: 1.2rem;
  font-weight: 700;
}

main { padding-block: 0 4rem }

.screen { display: grid; grid-template-columns: minmax(0, 1fr); gap: 1.25rem; padding-top: 1.25rem }

.example { color: var(--muted-foreground); font-size: 0.9rem }

@media (width >= 48rem) {
  main { position: relative }
  .example { position: absolute; z-index: 1; inset: 0.6rem clamp(0.75rem, 3vw, 2rem) auto auto }
}

@media (width < 40rem) {
  .bar { display: grid; grid-template-columns: minmax(0, 1fr) auto }
  .name { grid-column: 1 / -1 }
}

@media print {
  .bar, .example, main :global([role="tablist"]) { display: none }
  main, .screen { padding: 0 }
}
