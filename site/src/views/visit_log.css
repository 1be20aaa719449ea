.found { display: grid; justify-items: start; gap: 0.15rem; padding-block: 0.3rem; font-size: 0.85rem; overflow-wrap: anywhere }

b { color: var(--seen) }

.buttons { display: inline-flex }
.buttons button { margin: 0 }
