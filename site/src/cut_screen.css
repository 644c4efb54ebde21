.setup-select { width: 100%; height: auto; min-height: 3.5rem; justify-content: space-between }
.spec-lines { display: grid; padding-block: 0.4rem; text-align: start; white-space: normal; overflow-wrap: anywhere; line-height: 1.35 }
.spec-lines small { color: var(--muted-foreground) }

/* Scrolling to it keeps the answer clear of the top bar. Beside the legs, it shows the setup too. */
#outcome { scroll-margin-top: 5rem; outline: none }
@media (min-width: 56rem) { #outcome { scroll-margin-top: 100vh } }

/* On paper this is laid out as on the screen, but with no grid. printout.css says why. */
@media print { .with-sidebar { display: flow-root } }
@media print and (width < 56rem) { #outcome { margin-top: 1.5rem } }
@media print and (width >= 56rem) {
  .with-sidebar > .card { float: left; width: 23rem }
  #outcome { margin-left: 24.5rem }
}
