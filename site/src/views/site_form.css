.site-form { width: min(32rem, 100vw - 1.5rem); max-width: none }

fieldset { min-width: 0 }

.lines { display: grid; justify-items: start; gap: 0.4rem; outline: none }

.line { display: flex; gap: 0.25rem; width: 100% }
.line input { flex: 1; min-width: 0 }

.row { gap: 0.25rem 1.25rem }

select { width: 100% }
