/* The two cards share their rows, so they stay level when only one's heading wraps. */
.leg { display: grid; grid-row: span 4; grid-template: subgrid / minmax(0, 1fr); gap: 0.75rem }
.leg > header { align-content: start }
h2 { font-family: var(--font-sans); font-size: 1.05rem; font-weight: 700; letter-spacing: 0.05em }
h3 { font-family: var(--font-sans); font-size: 0.95rem; font-weight: 700 }
.conditions { font-size: 0.82rem; color: var(--muted-foreground) }

.figures { display: flex; flex-wrap: wrap; justify-content: space-between; gap: 0 1rem; color: var(--muted-foreground) }
.figures b { font-size: 2.5rem; line-height: 1; letter-spacing: -0.03em; font-variant-numeric: tabular-nums }
.seats b { color: var(--passengers) }
.cargo b { color: var(--cargo) }

.verdict { padding: 0.6rem 0.8rem; border-radius: var(--radius); background: color-mix(in srgb, var(--limit, var(--success)) 11%, transparent) }
.verdict h3 { color: var(--limit, var(--success)) }
.verdict p { min-height: 2lh; font-size: 0.85rem }

.grounded { display: grid; grid-row: span 3; gap: 0.4rem; place-content: center; justify-items: center; min-height: 19rem; padding: 1.5rem; border-radius: var(--radius); background: var(--destructive-soft); text-align: center }
.grounded :global(svg) { width: 2rem; height: 2rem; color: var(--destructive) }
.grounded p { max-width: 20rem }
