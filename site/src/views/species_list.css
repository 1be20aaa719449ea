.times { display: inline-flex; align-items: center; gap: 0.5rem }
.times::after { content: ""; width: 0.7rem; height: 0.7rem; border-radius: 50%; background: var(--seen) }
.times.twice::after { background: var(--twice) }
.times.once::after { background: var(--once) }
