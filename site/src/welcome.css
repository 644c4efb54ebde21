.welcome { display: grid; grid-template-columns: repeat(auto-fit, minmax(min(26rem, 100%), 1fr)); min-height: 100dvh }
.pitch, .door { display: grid; grid-template-columns: minmax(0, 27rem); gap: 1.5rem; place-content: center; padding: 2rem 1.25rem }
.pitch { background: var(--background); color: var(--foreground) }
.pitch h1 { font-size: clamp(2rem, 4vw, 2.75rem) }
.pitch p { font-size: 1.15rem; color: var(--muted-foreground) }
.pitch :global(.drawing .sheet) { stroke: var(--primary-text) }
