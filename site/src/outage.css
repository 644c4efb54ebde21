@media print {
  .stale { margin: 0 1rem 1rem }

  /* A dialog is printed in place of the page, which would hide the warning. */
  .stale ~ :global(dialog), .stale ~ :global(* dialog) { display: none }
}
