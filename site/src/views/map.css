/* The trip fits between the heading and the timeline, and the rest of the sky runs on behind them. */
svg[role="img"] { flex: 1 1 0; width: 100%; min-height: 0; overflow: visible }

.sun { fill: #fff1c4 }
.sunlight { fill: url(#sunlight) }

.dots { stroke-width: 1.7 }
.dots.in_reach { stroke-width: 2.4; opacity: 0.6 }

.earth { color: #6cb2ff }
.mars { color: #b9806f }
.target { color: var(--in-reach) }
g { fill: currentcolor }
text { font-size: 12px; font-weight: 600; text-anchor: middle; stroke: var(--space); stroke-width: 3; paint-order: stroke }
.mars circle { r: 3px }
.mars text { font-weight: 400 }

.orbit { fill: none; stroke: currentcolor; opacity: 0.5 }
.orbit.mars { opacity: 0.25 }
.course, .flown { fill: none; stroke: var(--craft); stroke-linecap: round }
.course { stroke-width: 1.3; stroke-dasharray: 1 4 }
.flown { stroke-width: 2 }
.craft { fill: white; stroke: var(--craft); stroke-width: 1.5 }

.timeline { position: relative; display: flex; gap: 0.6rem; align-items: center }
.timeline input { flex: 1; min-width: 0; margin: 0 }
.timeline time { width: 5.2rem; font-size: 0.85rem; text-align: right; white-space: nowrap }
