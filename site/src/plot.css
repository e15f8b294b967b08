.frame { display: grid; font-size: 0.75rem; color: var(--muted-foreground) }
.title-across { text-align: center }
.plot { position: relative; height: 18rem; margin: 0.2rem 1rem 1.5rem 3rem; border-bottom: 1px solid var(--input); cursor: ew-resize; touch-action: pan-y pinch-zoom; user-select: none }
.plot > :global(*) { position: absolute; pointer-events: none }
.level { inset-inline: 0; border-top: 1px solid var(--border) }
.level span { position: absolute; right: calc(100% + 0.5rem); translate: 0 -55% }
.tick { top: calc(100% + 0.3rem); translate: -50% }
