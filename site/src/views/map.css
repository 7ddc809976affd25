/* The trip fits between the heading and the timeline. The rest of the sky runs on behind the
   heading, but stops where the timeline begins. */
svg[role="img"] { flex: 1 1 0; width: 100%; min-height: 0; overflow: visible }
svg:has(+ .timeline) { margin-bottom: 0.25rem; clip-path: inset(-100vmax -100vmax -0.25rem) }

.sun { fill: #fff1c4 }
.sunlight { fill: url(#sunlight) }

.dots { stroke-width: 1.7 }
.dots.in_reach { stroke-width: 2.4; opacity: 0.6 }

.earth { color: #6cb2ff }
.mars { color: #b9806f }
.target { color: var(--in-reach) }
g { fill: currentcolor }
text { font-size: 12px; font-weight: 600; text-anchor: middle; stroke: var(--space); stroke-width: 3; paint-order: stroke }
.mars circle { r: 3px }
.mars text { font-weight: 400 }

.orbit { fill: none; stroke: currentcolor; opacity: 0.5 }
.orbit.mars { opacity: 0.25 }
.course, .flown { fill: none; stroke: var(--craft); stroke-linecap: round }
.course { stroke-width: 1.3; stroke-dasharray: 1 4 }
.flown { stroke-width: 2 }
.craft { fill: white; stroke: var(--craft); stroke-width: 1.5 }

/* It runs to the edges of the stage, whose padding is in detail.css. */
.timeline {
  display: flex;
  gap: 0.6rem;
  align-items: center;
  margin-inline: -1.25rem;
  padding: 0.3rem 1.25rem 0;
  border-top: 1px solid var(--line);
}

.timeline input { flex: 1; min-width: 0; margin: 0 }
.timeline time { width: 5.2rem; font-size: 0.85rem; text-align: right; white-space: nowrap }
