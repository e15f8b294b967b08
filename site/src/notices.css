/* A notice spans the page, so it's above the results however they're laid out. */
.notice { display: flex; grid-column: 1 / -1; align-items: center; gap: 0.6rem; min-height: 3rem; padding: 0.4rem 1rem; border: 1px solid var(--border); border-radius: var(--panel-radius) }
.notice p { flex: 1; margin: 0; font-weight: 600 }
.notice > :global(svg), .notice button { flex: none }
.unread { border-color: var(--warning); background: var(--warning-soft) }
.unread > :global(svg) { color: var(--warning) }
.edited { border-color: var(--passengers); background: var(--card) }
.edited > :global(svg) { color: var(--passengers) }
