.answer { display: grid; gap: 0.5rem; align-content: center }

h1 { font-size: clamp(2.4rem, 6vw, 3.75rem); line-height: 1.05 }

.because { max-width: 40rem; font-size: 1.1rem; text-wrap: pretty }

.alert { max-width: 40rem }

.figures { display: flex; flex-wrap: wrap; gap: 0.75rem 2.5rem; margin: 0.75rem 0 0 }

dt, .note { color: var(--muted-foreground); font-size: 0.85rem; font-weight: 400 }

dd { margin: 0 }

.figure { font-size: 1.75rem; font-weight: 600; line-height: 1.15 }

@media (width < 40rem) {
  .figures { display: grid; grid-template-columns: 1fr 1fr }
}
