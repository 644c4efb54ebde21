@media print {
  /* Space below the last line could spill onto a sheet of its own, so there's none that isn't on
     every sheet. Stet pads the body while it has a notice. */
  :global(:is(body, main)):has(.printout) { padding-block: 0 !important }
  .printout :global(.card) { box-decoration-break: clone }

  /* A gap that falls between two sheets is dropped, but a grid or a flex box around it stays as tall,
     and its blank end could spill too. So the drawings are only inside plain blocks, with a
     margin in place of the stack's gap. That's passed on under another name, as a child may have a
     `--gap` of its own. */
  .printout :global(.stack:not(.card)) { display: block; --stack-gap: var(--gap) }
  .printout :global(.stack:not(.card) > * + *) { margin-top: var(--stack-gap) }

  .sheet-foot { display: grid; grid-template-columns: minmax(0, 1fr) auto; column-gap: 1.5rem; align-items: end; padding-top: 0.75rem; line-height: 1.2 }
  .sheet-foot em { grid-area: 1 / 2; font-weight: 700 }
  .sheet-foot strong { grid-area: 1 / 1 / span 2; overflow-wrap: anywhere }
  .sheet-foot time { grid-area: 2 / 2 }

  /* A fixed box is printed on every sheet, wherever they break. The padding leaves room on each for
     the longest name. A browser that can't do that has just one foot, so that it covers nothing. */
  @supports (box-decoration-break: clone) {
    .printout { padding-bottom: 4.25rem; box-decoration-break: clone }
    .sheet-foot { position: fixed; inset: auto 1rem 0 }

    /* Chromium skips a fixed box that it takes to be off the sheet, and wrongly counts the screen's
       scrolling in that. It skips nothing that has a perspective, which leaves flat text as it is. */
    .sheet-foot { perspective: 1px }
  }
}
