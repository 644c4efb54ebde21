.preview { display: flex; flex-wrap: wrap; gap: 0.5rem 2rem; margin: 0 }
dt { color: var(--muted-foreground) }
dd { margin: 0; font-size: 1.15rem; font-weight: 700; font-variant-numeric: tabular-nums }
