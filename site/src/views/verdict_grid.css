.verdict-grid :global(:is(th, th *)) { white-space: normal }

.muted { font-size: 0.8rem }

/* On a phone each habitat is a card, with a line for each type. */
@media (width < 40rem) {
  .verdict-grid :global(td:not(:first-child)) { display: grid; grid-template-columns: minmax(0, 1fr) 8.5rem; place-items: start }
  .verdict-grid :global(td:not(:first-child)::before) { width: auto; overflow-wrap: anywhere }
}
