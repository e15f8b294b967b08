.effect { position: sticky; top: 0.5rem; z-index: 5; padding-block: 0.65rem; box-shadow: 0 4px 14px #0001 }
.legs { display: grid; grid-template-columns: repeat(auto-fit, minmax(17rem, 1fr)); gap: 0.4rem 1rem }
.effect p { display: grid; margin: 0 }
.effect b { margin-right: 0.4rem }
.effect small { font-size: 0.85rem; font-weight: 600; color: var(--limit, var(--success)) }
.stuck { --limit: var(--destructive) }
