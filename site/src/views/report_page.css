.report { --chart-height: 13rem; --gap-after-figures: 1.75rem; gap: 1.75rem; padding: clamp(1rem, 3.5vw, 2.5rem) }
.report h1 { font-size: 2.25rem }

section { display: grid; grid-template-columns: minmax(0, 1fr); align-content: start; gap: 0.5rem }

header { display: flex; align-items: center; justify-content: space-between; gap: 0.5rem }
div.tools { display: flex }

.summary { max-width: 52rem; font-size: 1.1rem }
.method { max-width: 52rem }

.halves { display: grid; grid-template-columns: repeat(auto-fit, minmax(min(24rem, 100%), 1fr)); gap: 1.75rem 3rem }

.survey h3 { margin-top: 0.5rem; font-size: 1.05rem }
.survey { padding-top: 1.25rem; border-top: 1px solid var(--border) }

ul { margin: 0; padding-inline-start: 1.1rem }

.report :global(th), .report :global(th *) { white-space: normal; vertical-align: bottom }
.report :global(:is(th, td)) { padding-inline: 0.5rem }
.effort :global(tbody tr:last-of-type td) { font-weight: 700 }
.effort :global(tr):has(.subtotal) { --row-background: color-mix(in srgb, var(--seen) 12%, var(--card)) }
.effort :global(td:not(.numeric)) { white-space: normal }

/* Figures stand to the right, so they need a gap before words, and before the wide figures for hours. */
.report :global(:is(.numeric + :not(.numeric), td[data-label="Hours"])) { padding-inline-start: var(--gap-after-figures) }

/* That room comes from giving each of a period's dates a line. */
.effort :global(td[data-label="Period"]) { box-sizing: content-box; width: 7.5em; min-width: 7.5em }

:is(.appendix, .diary) :global(td) { height: auto; padding-block: 0.25rem; white-space: normal }
.diary :global(td:first-child) { white-space: nowrap }
.diary :global(td:last-child) { min-width: 12rem; white-space: pre-line; overflow-wrap: anywhere }

@media print {
  .report { --gap-after-figures: 1rem; padding: 0; border: 0 }
  .report .tools { display: none }
  .report :global(:is(th, td)) { padding-inline: 0.25rem; white-space: normal }
  .report :global(:is(th, td, th *)) { font-size: 7.5pt }
  .halves section, .survey { break-inside: avoid }
  .appendix { break-before: page }
}
