.setup-select { width: 100%; height: auto; min-height: 3.5rem; justify-content: space-between }
.spec-lines { display: grid; padding-block: 0.4rem; text-align: start; white-space: normal; overflow-wrap: anywhere; line-height: 1.35 }
.spec-lines small { color: var(--muted-foreground) }

/* Scrolling to it keeps the answer clear of the top bar. Beside the legs, `.with-sidebar` asks for more. */
#outcome { scroll-margin-top: var(--scroll-margin, 5rem); outline: none }
