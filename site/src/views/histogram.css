.bars-label { margin-block: -0.3rem -0.1rem; line-height: 1.35; color: var(--muted-foreground) }

/* The margins are half of the slider's thumb, so that the bars line up with its values. */
svg { width: calc(100% - 16px); height: 1.9rem; margin: 0 8px -0.9rem; pointer-events: none }
.all { fill: var(--nothing-found); opacity: 0.55 }
.lit { fill: var(--in-reach); clip-path: url(#in-budget) }
