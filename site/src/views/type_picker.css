.type-picker { display: flex; flex-wrap: wrap; gap: 0.4rem }

button {
  max-width: 100%;
  height: auto;
  min-height: 2rem;
  margin: 0;
  padding-inline: 0.85rem;
  border: 1px solid var(--border);
  border-radius: 1rem;
  background: var(--card);
  white-space: normal;
  overflow-wrap: anywhere;
}

button[aria-pressed="true"] { border-color: var(--primary); background: var(--primary); color: var(--primary-foreground) }

@media print {
  .type-picker { display: none }
}
