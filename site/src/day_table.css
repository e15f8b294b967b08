.each-day :global(table) { width: 100%; min-width: 0 }
.load { display: grid; padding-block: 0.2rem; line-height: 1.3 }
.load p { margin: 0 }
small { font-size: 0.78rem; color: var(--limit, var(--muted-foreground)) }
.stuck { font-weight: 600; color: var(--destructive) }
