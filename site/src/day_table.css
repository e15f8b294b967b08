.each-day :global(table) { width: 100%; min-width: 0 }
.link { white-space: nowrap }
.why { max-width: 14rem }
.load { display: grid; padding-block: 0.2rem; line-height: 1.3 }
.load p { margin: 0 }
small { font-size: 0.78rem; color: var(--limit, var(--muted-foreground)) }
.stuck { font-weight: 600; color: var(--destructive) }

@media (min-width: 48rem) {
  .each-day :global(:is(th, td)) { padding-inline: 0.4rem }
  .each-day :global(th *) { white-space: normal }
  .each-day :global(td.wrap) { min-width: 0 }
}

/* On a phone each day is a card, whose labels need room for Thiruvananthapuram. */
.each-day :global(td::before) { min-width: 8.75rem; overflow-wrap: normal }
