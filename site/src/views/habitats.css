.cards { display: grid; grid-template-columns: repeat(auto-fill, minmax(13rem, 1fr)); gap: 0.75rem }

.habitat {
  display: flex;
  flex-direction: column;
  align-items: start;
  justify-content: start;
  gap: 0.15rem;
  min-width: 0;
  padding: 0.8rem 1rem;
  border: 1px solid var(--border);
  border-radius: 14px;
  background: var(--card);
  text-align: start;
}

.habitat:hover { border-color: var(--seen) }
.habitat[aria-pressed="true"] { border-color: var(--seen); box-shadow: inset 0 0 0 1.5px var(--seen) }

.title { display: flex; justify-content: space-between; align-items: baseline; gap: 0.5rem; width: 100% }
.title strong { font-family: var(--font-heading); font-size: 1.15rem; overflow-wrap: anywhere }
.percent { font-weight: 600 }

.spark { width: 100%; height: 2.75rem; margin-block: 0.35rem; overflow: visible }
.spark line { stroke: var(--estimate); opacity: 0.6 }

small { color: var(--muted-foreground) }

@media (width < 40rem) {
  .cards { grid-auto-flow: column; grid-auto-columns: 11.5rem; grid-template-columns: none; overflow-x: auto }
}
