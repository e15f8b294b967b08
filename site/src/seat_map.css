figure { margin: 0 }
svg { display: block; width: 100%; max-height: 9rem }
.homeward { scale: -1 1; transform-origin: center }
.skin { fill: light-dark(#f3f5f9, #252b36); stroke: light-dark(#b4bdcc, #4d576a); stroke-linejoin: round }
.windshield { fill: light-dark(#33415c, #8794ad) }
.tank { fill: var(--tanks); opacity: 0.6 }
.seat { fill: transparent; stroke: var(--takeoff); stroke-width: 0.8; transition: fill 0.25s, stroke 0.25s }
.seat.taken { fill: var(--passengers); stroke: transparent }

figcaption { display: flex; flex-wrap: wrap; justify-content: center; gap: 0 1rem; margin-top: 0.2rem }
.people { --key: var(--passengers) }
.unsold::before { box-shadow: inset 0 0 0 1px var(--takeoff) }
.fuel { --key: color-mix(in srgb, var(--tanks) 60%, transparent) }
