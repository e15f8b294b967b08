.put-by { justify-content: space-between; min-height: 3rem; margin-bottom: 0.75rem; padding: 0.4rem 0.75rem; border: 1px solid var(--border); border-radius: var(--radius) }

.grids { display: grid; grid-template-columns: minmax(0, 4fr) minmax(0, 5fr); gap: 0 2.5rem }
h3 { margin-block: 0.6rem 0.4rem; font-size: 0.95rem; font-weight: 700 }
.grids :global(table) { width: 100%; min-width: 0 }
.grids :global(:is(th, td)) { height: 2.2rem; padding: 0 0.6rem }
/* An open cell gives its padding to the field, which has to show 7,00,000 whole on a small phone. */
.grids :global(td:has(input)) { padding: 0 }
.grids :global(td input) { padding-inline: 0 0.25rem }
.grids :global(:is(.runway, .burn) td:first-child) { background: var(--muted) }
.grids p { margin-top: 0.75rem; font-size: 0.85rem }
.grids h3:not(:first-child) { margin-top: 1.4rem }

@media (max-width: 56rem) {
  .grids { grid-template-columns: minmax(0, 1fr) }
}

@media (max-width: 24rem) {
  .grids :global(.runway) { margin-inline: -1.15rem }
}
