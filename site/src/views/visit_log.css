.found { display: grid; justify-items: start; gap: 0.15rem; padding-block: 0.3rem; font-size: 0.85rem; overflow-wrap: anywhere }

.visit-log :global(td:is([data-label="Survey"], [data-label="Habitat"])) { white-space: normal }

b { color: var(--seen) }

.buttons { display: inline-flex }
.buttons button { margin: 0 }
