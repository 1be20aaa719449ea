.visit-form { width: min(44rem, 100vw - 1.5rem); max-width: none }

form { max-width: none }

.fields { display: grid; grid-template-columns: 1.5fr 1fr 1fr; gap: 0.75rem }
.fields > * { min-width: 0 }
.fields :global(input), .fields select { width: 100%; min-width: 0 }

.habitat { display: grid; gap: 0.3rem }

.effect { padding: 0.6rem 0.9rem; border-radius: var(--radius); background: var(--selected); font-weight: 600 }

@media (width < 40rem) {
  .fields { grid-template-columns: 1fr 1fr }
  .fields > :first-child { grid-column: 1 / -1 }
}
