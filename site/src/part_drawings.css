.drawings { display: grid; grid-template-columns: repeat(auto-fit, minmax(min(17rem, 100%), 1fr)); gap: 1rem }
figure { display: flex; flex-direction: column; gap: 0.75rem; margin: 0 }
figcaption { font-weight: 600; color: var(--foreground) }

.bent { max-height: 16rem; margin-block: auto }
.bent text.on-left { text-anchor: end }
.bent text.on-right { text-anchor: start }

.drawing.flat { height: 80px }
.flat rect { fill: var(--accent); stroke: var(--input) }
.flat line { stroke: var(--primary-text); stroke-width: 2; stroke-dasharray: 7 3 }
strong { font-variant-numeric: tabular-nums }
