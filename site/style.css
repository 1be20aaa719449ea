@import "stet/look";

@palette { color: #2c6b4d; gray: warm }

/* Each view's own rules are in the sheet beside it. These are the ones that they share. */
:root {
  --radius: 10px;
  --font-heading: "Iowan Old Style", "Palatino Linotype", Palatino, Georgia, "Liberation Serif", serif;
  --background: var(--card);
  --paper: light-dark(#f6f3ea, #100e0b);
  --seen: light-dark(#2c6b4d, #6fbf95);
  --twice: light-dark(#8fa63b, #bcd062);
  --once: light-dark(#d9821f, #f0a64e);
  --estimate: light-dark(#7558a8, #b59be6);
}

html, body { background: var(--paper) }

h1, h2, h3, p { margin: 0 }

h1, h2, h3 { font-family: var(--font-heading); letter-spacing: -0.01em }

.panel {
  display: flex;
  flex-direction: column;
  gap: 1rem;
  min-width: 0;
  padding: clamp(1rem, 2.5vw, 1.5rem);
  border: 1px solid var(--border);
  border-radius: 14px;
  background: var(--card);
}

.panel h1 { font-size: 1.75rem }
.panel h2 { font-size: 1.35rem }

dialog h2 { font-size: 1.5rem }

/* A form's buttons are at the bottom, so the toasts move to the top while one is open. A field that's
   under them there can still be pressed. */
:root:has(:modal) .toasts { --toasts-inset: 1rem 1rem auto auto }
:root:has(:modal) :is(.toasts, .toast) { pointer-events: none }
:root:has(:modal) .toast button { pointer-events: auto }

.eyebrow {
  color: var(--muted-foreground);
  font-family: var(--font-sans);
  font-size: 0.75rem;
  font-weight: 600;
  letter-spacing: 0.09em;
  text-transform: uppercase;
}

@media print {
  html, body { background: none; print-color-adjust: exact }
}
