.examples { display: grid; grid-template-columns: repeat(auto-fit, minmax(7.5rem, 1fr)); grid-column: 1 / -1; gap: 0.35rem; padding: 0.7rem 1rem 0.9rem; border-top: 1px solid var(--border) }
h2 { grid-column: 1 / -1; font-size: 0.75rem; font-weight: 700; letter-spacing: 0.06em; text-transform: uppercase; color: var(--muted-foreground) }
