.step { display: grid; grid-template-columns: 8rem 1fr 5.2rem; gap: 0.4rem; align-items: center; margin: 0; padding-block: 0.18rem; font-size: 0.85rem; --bar: var(--takeoff) }
.step b { color: var(--bar); font-variant-numeric: tabular-nums; text-align: right; white-space: nowrap }
.step.gain { --bar: var(--success) }
.step.unchanged { --bar: var(--muted-foreground) }
.step.unchanged b { font-weight: 400 }
.step.total { --bar: var(--passengers); font-weight: 700 }
.track { position: relative; height: 1rem; border-radius: 3px; background: var(--secondary) }
.track i { position: absolute; inset-block: 0; min-width: 1px; border-radius: 2px; background: var(--bar) }

.people { --key: var(--passengers) }
.freight { --key: light-dark(#d99a1c, #e6b94f) }
.bars { display: flex; height: 7rem; margin-block: 1.7rem 1.5rem; border-bottom: 1px solid var(--input) }
.bar { position: relative; display: flex; flex: 1; flex-direction: column; justify-content: end; min-width: 0; cursor: pointer }
.bar i { margin-inline: 8%; background: var(--key); opacity: 0.42 }
.bar:hover i, .bar.current i { opacity: 1 }
.bar.current { background: linear-gradient(var(--foreground) 0 0) center / 1px 100% no-repeat }
.bar small, .bar b { position: absolute; left: 50%; font-size: 0.75rem; white-space: nowrap; translate: -50%; pointer-events: none }
.bar small { top: calc(100% + 0.2rem); color: var(--muted-foreground) }
.bar b { bottom: calc(100% + 0.15rem); padding: 0.05rem 0.45rem; border-radius: 1rem; background: var(--foreground); color: var(--card) }
.advice { font-weight: 600 }
