.share { display: flex; align-items: center; gap: 0.4rem; font-weight: 600 }
.share input { width: 4rem; font-weight: 600; text-align: right }

.no-figures h3 { display: flex; align-items: center; gap: 0.5rem; font-size: 1.1rem }
.no-figures h3 :global(svg) { color: var(--warning) }
.no-figures ul { max-height: 20rem; margin: 0; padding: 0; overflow-y: auto; list-style: none }
.obstacle { display: flex; flex-wrap: wrap; align-items: center; gap: 0.3rem 1rem; margin: 0; padding: 0.55rem 1rem; border-top: 0.4rem solid var(--card); background: var(--warning-soft) }
.reason { font-weight: 600; overflow-wrap: anywhere }
.obstacle small { flex-basis: 100% }

.selling :global(table) { width: 100%; min-width: 0 }
.sale { padding-block: 0.3rem; line-height: 1.3 }
.sale p { margin: 0 }
.sale b { white-space: nowrap }
.sale small { color: var(--muted-foreground) }
.overall b { font-size: 1.35rem }
.people { color: var(--passengers) }
.freight { color: var(--cargo) }
.too-few { font-weight: 600; color: var(--destructive) }
