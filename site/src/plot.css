.plot { display: grid; gap: 0.75rem; margin: 0; --band: color-mix(in srgb, var(--primary) 9%, transparent) }
figcaption { font-weight: 600; color: var(--foreground) }

/* Places are in percent, so the plot fits any width and its text keeps its size. */
.frame { padding: 0.75rem 0.25rem 1.75rem 3rem }
.frame > svg { display: block; width: 100%; height: 15rem }
svg { overflow: visible }
text { fill: var(--muted-foreground); font-size: 0.8rem; font-variant-numeric: tabular-nums }
.tick { text-anchor: end; dominant-baseline: central }
.test-number { text-anchor: middle }
.rule { stroke: var(--border) }
rect.range { fill: var(--band) }
line.median { stroke: var(--foreground); stroke-width: 2 }
.frame:has(.start) { padding-top: 1.5rem }
line.start { stroke: var(--foreground); stroke-dasharray: 5 4 }
text.start { fill: var(--foreground) }
.leftward { text-anchor: end }
.mark, .target { cursor: pointer }
.target, .halo { fill: transparent }
.halo { pointer-events: none }
.target:hover, .mark:hover .halo { fill: color-mix(in srgb, currentColor 20%, transparent) }
.counted { fill: currentColor; stroke: var(--card); stroke-width: 1.5 }
.earlier { fill: var(--card); stroke: currentColor; stroke-width: 1.5 }
.cross { stroke: var(--muted-foreground); stroke-width: 2 }
.arrow { fill: none; stroke: var(--muted-foreground); stroke-width: 1.5 }

.scatter { display: block; width: 108px; height: 20px }
.scatter circle { fill: var(--chart-1); opacity: 0.55 }
.scatter .far { fill: var(--warning-mark); opacity: 1 }

.legend { display: flex; flex-wrap: wrap; gap: 0.25rem 1rem; margin: 0; padding: 0; font-size: 0.85rem }
.legend li { display: flex; gap: 0.4rem; align-items: center; margin: 0; color: var(--muted-foreground) }
i.median { width: 1.1rem; height: 2px; background: var(--foreground) }
i.range { width: 1.1rem; height: 0.75rem; background: var(--band) }
i.dot { width: 0.7rem; height: 0.7rem; border-radius: 50%; background: currentColor }

.color-0 { color: var(--chart-1) }
.color-1 { color: var(--chart-2) }
.color-2 { color: var(--chart-3) }
.color-3 { color: var(--chart-4) }
.color-4 { color: var(--chart-5) }
.color-5 { color: var(--chart-6) }
.color-6 { color: var(--chart-7) }
.color-7 { color: var(--chart-8) }
