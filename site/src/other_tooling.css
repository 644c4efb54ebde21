/* Nobody should cut to one of these by mistake, so they're small and gray, and never on paper. */
.other-tooling { display: grid; grid-template-columns: minmax(0, 1fr); gap: 0.5rem; margin-top: 0.75rem }
h2 { margin: 0; font-size: 1rem; color: var(--muted-foreground) }
.other-tooling :global(td) { font-size: 0.9rem; font-weight: normal; color: var(--muted-foreground) }
.figure { font-variant-numeric: tabular-nums }
.tooling { height: auto; color: var(--foreground); text-align: start; text-decoration: underline; white-space: normal; overflow-wrap: anywhere }

/* Beside the legs on a tablet, the table has only about 26rem, so there its figures may wrap. */
@media (width > 40rem) { .other-tooling :global(:is(th, td)) { min-width: 0; padding-inline: 0.4rem } }
@media (40rem < width <= 72rem) { .other-tooling :global(.status) { white-space: normal } }
@media (width > 72rem) { .figure { white-space: nowrap } }

@media print { .other-tooling { display: none } }
