.site-form { width: min(32rem, 100vw - 1.5rem); max-width: none }

fieldset { min-width: 0 }

.lines { display: grid; justify-items: start; gap: 0.4rem; outline: none }

.line { display: flex; gap: 0.25rem; width: 100% }
.line input { flex: 1; min-width: 0 }

.survey-type {
  display: grid;
  grid-template-columns: minmax(0, 1fr);
  gap: 0.75rem;
  box-sizing: border-box;
  width: 100%;
  padding: 0.75rem;
  border: 1px solid var(--border);
  border-radius: var(--radius);
}

.survey-type .line input { font-weight: 600 }
.survey-type legend { color: var(--muted-foreground); font-size: 0.85rem; font-weight: 400 }

.limit { display: flex; flex-direction: row; align-items: center; justify-content: space-between; gap: 0.75rem }
.limit input { width: 7rem }

.row { gap: 0.25rem 1.25rem; overflow-wrap: anywhere }

select { width: 100% }
