/* Nobody should cut to one of these by mistake, so they're small and gray, and never on paper. */
.other-tooling { display: grid; grid-template-columns: minmax(0, 1fr); gap: 0.5rem; margin-top: 0.75rem }
h2 { margin: 0; font-size: 1rem; color: var(--muted-foreground) }
.other-tooling :global(td) { font-size: 0.9rem; font-weight: normal; color: var(--muted-foreground) }
.figure { font-variant-numeric: tabular-nums; white-space: nowrap }

@media print { .other-tooling { display: none } }
