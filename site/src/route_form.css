aside { display: grid; align-content: start; background: var(--card); border: 1px solid var(--border); border-radius: var(--panel-radius) }
section { display: grid; gap: 0.4rem; align-content: start; padding: 0.9rem 1rem }
section + section { border-top: 1px solid var(--border) }
label { font-weight: 400 }

.tools { display: flex; grid-column: 1 / -1; padding: 0.25rem 0.5rem; border-bottom: 1px solid var(--border) }
.tools :global(button) { padding-inline: 0.45rem }
.tools button:first-child { margin-inline-end: auto }

.airport { display: flex; align-items: center; margin-bottom: 0.15rem }
.airport span { flex: 0 0 2.6rem; font-size: 0.75rem; font-weight: 700; letter-spacing: 0.06em; text-transform: uppercase; color: var(--muted-foreground) }
.airport select { flex: 1; min-width: 0; font-weight: 600 }

.entry { grid-template-columns: 1fr 7rem; align-items: center }
.box { display: flex; align-items: center; border: 1px solid var(--input); border-radius: var(--radius) }
.box:focus-within { outline: 2px solid var(--ring); outline-offset: -1px }
.box.wrong { border-color: var(--destructive); outline-color: var(--destructive); background: var(--destructive-soft) }
.box input { width: 100%; min-width: 0; min-height: 1.9rem; height: 1.9rem; padding: 0 0.35rem; border: 0; outline: 0; box-shadow: none; background: none; font-weight: 600; font-variant-numeric: tabular-nums; text-align: right }
.box small { flex: 0 0 2.4rem; color: var(--muted-foreground) }

input[type="range"] { width: 100%; margin: 0 0 0.2rem }
input.heat { --primary: var(--takeoff); accent-color: var(--takeoff) }
.hint { margin: -0.4rem 0 0.2rem; font-size: 0.75rem; color: var(--muted-foreground) }
.ends { display: flex; justify-content: space-between; margin-top: -0.5rem; font-size: 0.75rem; color: var(--muted-foreground) }

@media (min-width: 44rem) and (max-width: 68rem) {
  aside { grid-template-columns: repeat(3, minmax(0, 1fr)) }
  section + section { border-top: 0; border-left: 1px solid var(--border) }
}
