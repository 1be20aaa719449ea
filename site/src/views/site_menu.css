.site { min-width: 0; max-width: 18rem; border: 1px solid var(--border); background: var(--card) }

.title { overflow: hidden; text-overflow: ellipsis; white-space: nowrap }
