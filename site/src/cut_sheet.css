/* The answer looks like a machine's readout, and can be read from a step or two away. */
.answer { display: grid; gap: 0.9rem; padding: 1.5rem; border: 1px solid var(--border); border-radius: calc(var(--radius) * 1.5); background: var(--card); color: var(--foreground) }
dl { display: flex; flex-wrap: wrap; gap: 0.75rem 2.5rem; align-items: last baseline; justify-content: space-between; margin: 0 }
dt, .basis { color: var(--muted-foreground) }
dd { margin: 0; font-weight: 700; font-variant-numeric: tabular-nums }
.length { font-size: clamp(2.25rem, 6vw, 3.75rem); line-height: 1.1; letter-spacing: -0.02em; color: var(--primary-text) }
.range { font-size: 1.35rem }

@media print {
  .answer { break-inside: avoid }
  .answer, .answer * { background: none; color: inherit }
}
