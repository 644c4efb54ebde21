/* A browser repeats a table's footer on each sheet, and leaves room for it. */
@media print {
  .printout { display: table; table-layout: fixed; width: 100% }
  .sheet-foot { display: table-footer-group; break-inside: avoid }
  .sheet-foot p { display: flex; gap: 1.5rem; justify-content: space-between; max-width: none; padding-top: 0.75rem }
  .sheet-foot strong { overflow-wrap: anywhere }
  .sheet-foot time { white-space: nowrap }
}
