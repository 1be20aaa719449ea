.dots { --dot: 1.05rem; display: flex; flex-wrap: wrap; gap: calc(var(--dot) / 4) }
.dots.few { --dot: 1.75rem }
.dots.many { --dot: 0.6rem }

i { box-sizing: border-box; width: var(--dot); height: var(--dot); border-radius: 50% }
i[data-kind="often"] { background: var(--seen) }
i[data-kind="twice"] { background: var(--twice) }
i[data-kind="once"] { background: var(--once) }
i[data-kind="unseen"] { border: 1.5px dashed var(--estimate) }

ul { --dot: 0.8rem; display: grid; gap: 0.2rem; margin: 0; padding: 0; list-style: none }
li { display: flex; align-items: center; gap: 0.5rem; margin: 0; font-size: 0.9rem }
li strong { min-width: 2ch; text-align: end }

.muted { font-size: 0.85rem }

.lowered { padding-inline-start: 0.75rem; border-inline-start: 3px solid var(--estimate); font-size: 0.9rem }

.reason { margin-top: auto; padding-top: 1rem; border-top: 1px solid var(--border); font-weight: 600 }
