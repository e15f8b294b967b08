svg { inset: 0; width: 100%; height: 100%; overflow: visible }
polyline { fill: none; stroke-linejoin: round; stroke-linecap: round; vector-effect: non-scaling-stroke }
.ideal { stroke: var(--muted-foreground); stroke-width: 1.5; stroke-dasharray: 5 6 }
.other { stroke: var(--foreground); stroke-width: 1.25; opacity: 0.65 }
.band polygon { fill: var(--limit, var(--success)); opacity: 0.15 }
.band polyline { stroke: var(--limit, var(--success)); stroke-width: 3.5 }

/* A band that's too narrow for its name leaves that to the legend. */
.band-label { container-type: inline-size; bottom: 0.35rem; font-weight: 700; color: var(--limit, var(--success)) }
.band-label span { display: block; padding-inline: 0.4rem 0.1rem; line-height: 1.2 }
@container (max-width: 3.9rem) { .band-label span { display: none } }

.full-cabin { inset-inline: 0; border-top: 1.5px dotted var(--passengers); color: var(--passengers) }
.full-cabin span { position: absolute; right: 0; bottom: 0.1rem; font-weight: 700 }

.route { top: 0; bottom: 0; border-left: 1px solid var(--foreground) }
.route b { position: absolute; top: -0.2rem; padding: 0.05rem 0.5rem; border-radius: 1rem; background: var(--foreground); color: var(--card); white-space: nowrap; translate: -50% }

.marker { width: 0.7rem; height: 0.7rem; border: 2px solid var(--foreground); border-radius: 50%; background: var(--card); translate: -50% -50% }
.marker.featured { width: 1.1rem; height: 1.1rem; border: 3px solid var(--card); background: var(--limit, var(--success)); box-shadow: 0 0 0 1.5px var(--limit, var(--success)) }
.marker p { position: absolute; top: 1rem; right: 1rem; display: grid; padding: 0.2rem 0.55rem; border: 1px solid var(--border); border-radius: var(--radius); background: var(--card); box-shadow: 0 2px 8px #0002; color: var(--foreground); white-space: nowrap }
.marker.near-axis p { top: 1.8rem; right: auto; left: 1rem }
.marker.low p { top: auto; right: auto; bottom: 1rem; left: 1rem }

.legend { display: flex; flex-wrap: wrap; justify-content: center; gap: 0.2rem 1.2rem; margin-top: 0.6rem }
.band-key { --key: var(--limit, var(--success)) }
.legend .line-key::before { width: 1.3rem; height: 0.3rem; border-top: 1.5px solid var(--foreground); border-radius: 0 }
.legend .ideal-key::before { border-top: 1.5px dashed var(--muted-foreground) }
