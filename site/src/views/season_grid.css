.season-grid :global(table) { width: 100%; table-layout: fixed }
.season-grid :global(td) { padding: 0.2rem; border: 0 }
.season-grid :global(th) { padding-inline: 0.2rem }
.season-grid :global(th:not(:first-child)) { text-align: center }

.tile {
  display: flex;
  flex-wrap: wrap;
  align-content: center;
  align-items: baseline;
  justify-content: center;
  gap: 0 0.5rem;
  box-sizing: border-box;
  min-height: 2.75rem;
  border-radius: 8px;
  text-align: center;
  white-space: normal;
}

.spent small { color: inherit }
.gap { border: 1.5px dashed var(--once); color: var(--warning); font-weight: 600 }

@media (width < 40rem) {
  .tile, small, strong, .season-grid :global(th) { font-size: 0.72rem }
  .tile { flex-direction: column; align-items: center }
  .season-grid :global(td) { padding: 0.1rem }
}
