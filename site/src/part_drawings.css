.drawings { display: grid; grid-template-columns: repeat(auto-fit, minmax(min(17rem, 100%), 1fr)); gap: 1rem }
figure { display: flex; flex-direction: column; gap: 0.75rem; margin: 0 }
figcaption { font-weight: 600; color: var(--foreground) }

.bent { max-height: 16rem; margin-block: auto }
.bent text.at-end { text-anchor: end }
.bent text.at-start { text-anchor: start }

.drawing.flat { height: 80px }
.flat rect { fill: var(--accent); stroke: var(--input) }
.flat line { stroke: var(--primary-text); stroke-width: 2; stroke-dasharray: 7 3 }

/* These widths are `flat_widths`. */
.flat-frame { container-type: inline-size }
@container (width < 160px) or (width >= 280px) { .from-160 { display: none } }
@container (width < 280px) or (width >= 480px) { .from-280 { display: none } }
@container (width < 480px) { .from-480 { display: none } }

strong { font-variant-numeric: tabular-nums }

/* Only the list of bend lines may run on to the next sheet, so the other card doesn't stretch with it. */
@media print {
  figure:first-child { align-self: start; break-inside: avoid }
  figcaption { break-after: avoid }
}
