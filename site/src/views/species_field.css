.species { display: grid; gap: 0.35rem }

.tag { margin-inline-start: 0.25rem; font-size: 0.72rem; font-style: italic }
.tag.new { color: var(--success) }
.tag.first { color: var(--warning) }
