.gauges { display: grid; gap: 0.55rem }
.gauges + .gauges { margin-top: 0.9rem }
h3 { font-family: var(--font-sans); font-size: 0.82rem; font-weight: 700; letter-spacing: 0.05em }
.gauge { display: grid; grid-template-columns: 1fr auto 6rem; align-items: center; font-size: 0.85rem; font-variant-numeric: tabular-nums; line-height: 1.25 }
.used { grid-column: 2; color: var(--muted-foreground) }
.track { grid-column: 1 / 3; height: 0.45rem; margin-top: 0.15rem; overflow: hidden; border-radius: 1rem; background: var(--secondary) }
.track i { display: block; height: 100%; background: var(--limit); opacity: 0.4 }
.spare { grid-area: 1 / 3 / 3; justify-self: end; align-self: end; font-size: 0.75rem; color: var(--muted-foreground); white-space: nowrap }
.binds .name { font-weight: 700; color: var(--limit) }
.binds i { opacity: 1 }
.binds .spare { padding: 0.1rem 0.7rem; border-radius: 1rem; background: var(--limit); color: var(--card); font-weight: 700 }
