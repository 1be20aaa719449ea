.bar, main {
  box-sizing: border-box;
  width: 100%;
  max-width: 78rem;
  margin-inline: auto;
  padding-inline: clamp(0.75rem, 3vw, 2rem);
}

.bar { display: flex; flex-wrap: wrap; align-items: center; gap: 0.5rem 1rem; padding-block: 0.9rem }

.name {
  display: flex;
  align-items: center;
  gap: 0.5rem;
  color: var(--primary-text);
  font-family: var(--font-heading);
  font-size: 1.2rem;
  font-weight: 700;
}

main { padding-block: 0 4rem }

.screen { display: grid; grid-template-columns: minmax(0, 1fr); gap: 1.25rem; padding-top: 1.25rem }

.log { margin-inline-start: auto }

@media print {
  .bar, main :global([role="tablist"]) { display: none }
  main, .screen { padding: 0 }
}
