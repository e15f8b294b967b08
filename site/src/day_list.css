.day-list { --code-min-height: 6rem; --code-max-height: 12rem }
.explanation { display: flex; flex-wrap: wrap; align-items: center; gap: 0.6rem 1.5rem; margin-top: 0.75rem; padding: 0.75rem 1rem; border-radius: var(--radius); background: var(--muted) }
.explanation p { flex: 1 1 20rem; margin: 0 }
.keys { margin: 0.25rem 0 0; font-size: 0.75rem; color: var(--muted-foreground) }
.headings { display: flex; flex-wrap: wrap; gap: 0.1rem 1.5rem; margin: 0 0 0.4rem; padding: 0; font-size: 0.82rem; font-weight: 700; list-style-position: inside }
.headings li { margin: 0 }
.headings li::marker { font-weight: 400; color: var(--muted-foreground) }
