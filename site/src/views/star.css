/* It has to be above the link that covers its whole row or card. */
.star { position: relative; z-index: 1; color: var(--muted-foreground); background: none }
.star[aria-pressed="true"] { color: var(--craft) }
.star[aria-pressed="true"] :global(svg) { fill: currentcolor }
