.part, .amount { display: grid; line-height: 1.3 }
.part, b { font-weight: 600 }
small { font-size: 0.75rem; font-weight: 400; color: var(--muted-foreground) }
[data-part="carrying"] { color: var(--tanks) }
.part[data-part="carrying"] { padding-left: 1rem }
[data-part="total"] { font-size: 1.05em }
.fuel :global(table) { width: 100%; min-width: 0 }
.fuel :global(:is(th, td)) { padding: 0.35rem 0.5rem }
.fuel :global(td.wrap) { min-width: 0 }
