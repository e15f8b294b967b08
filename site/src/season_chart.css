[data-mark="enough"] { --key: color-mix(in srgb, var(--passengers) 55%, transparent) }
[data-mark="short"] { --key: var(--takeoff) }
[data-mark="grounded"] { --key: repeating-linear-gradient(var(--destructive) 0 2px, transparent 2px 4px) }
[data-mark="no_estimate"] { --key: repeating-linear-gradient(135deg, var(--muted-foreground) 0 1px, transparent 1px 4px) }

.daily { --height: 9rem }
.daily + .daily { margin-top: 1rem }
h3 { display: flex; flex-wrap: wrap; align-items: baseline; gap: 0 1rem; margin-bottom: 0.7rem; font-family: var(--font-sans); font-size: 0.82rem; font-weight: 700; letter-spacing: 0.05em }
h3 .key { letter-spacing: 0 }
h3 .key:not(.line-key)::before { display: none }
h3 .line-key::before { width: 1.3rem; height: 0.3rem; border-top: 2px solid var(--foreground); border-radius: 0 }

.frame { position: relative; margin-left: 2rem; font-size: 0.75rem; color: var(--muted-foreground) }
.levels { position: absolute; inset: 0 0 auto; height: var(--height); pointer-events: none }
.rule, .sold { position: absolute; inset-inline: 0; border-top: 1px solid var(--border) }
.rule span { position: absolute; right: calc(100% + 0.4rem); translate: 0 -55% }
.sold { z-index: 1; border-top: 2px solid var(--foreground); translate: 0 50% }

/* A bar is never too thin to see, so a long season scrolls sideways. */
.runs { position: relative; display: flex; overflow-x: auto }
.run { flex: 0 0 0; min-width: max-content }
.month { container-type: inline-size; height: 1.5rem; border-left: 1px solid var(--input) }
.month small { padding-left: 0.25rem; font-size: inherit; white-space: nowrap }
@container (max-width: 3.7rem) { .month small { display: none } }
.days { display: flex; height: var(--height) }
.day { display: flex; flex: 1; align-items: end; min-width: 4px; cursor: pointer }
.day i { flex: 1; margin-inline: 8%; background: var(--key) }
.day:is([data-mark="grounded"], [data-mark="no_estimate"]) { background: var(--key) }
.day:hover { background-color: var(--secondary) }
.day[data-mark="enough"]:hover i { background: var(--passengers) }

/* A phone still shows a whole summer, and the table's dates are easier to tap. */
@media (max-width: 44rem) {
  .day { min-width: 2px }
}
