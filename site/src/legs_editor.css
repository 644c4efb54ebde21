.shapes { display: grid; grid-template-columns: repeat(4, 1fr); gap: 0.4rem }
.shapes button { flex-direction: column; gap: 0.1rem; height: auto; padding: 0.45rem 0; font-size: 0.85rem }
.shapes button[aria-pressed=true] { background: var(--selected); color: var(--primary-text); box-shadow: inset 0 0 0 1.5px currentColor }
.shapes svg { width: 1.5rem; height: 1.5rem; fill: none; stroke: currentColor; stroke-width: 2; stroke-linejoin: round }

.legs { display: grid; gap: 0.5rem }
.leg { display: grid; grid-template-columns: 3rem minmax(0, 1fr) 5.4rem auto; gap: 0.4rem; align-items: center }
.leg label { white-space: nowrap }
.leg button { grid-column: 4 }
.leg .input:has([aria-invalid=true]) { border-color: var(--destructive) }
