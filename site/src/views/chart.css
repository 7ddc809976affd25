/* Pointing at the large chart, or clicking it, must never move it. So nothing that those two can
   change may take more or less room, or scroll the page. Each rule that sees to this is headed
   "Holds the chart still", and ../layout.tests checks them all. They're in
   - detail.css, for the heading, the figures and the note above the chart
   - finalists.css and card_chart.css, for a card's badge and its months
   - results.css, for a row's badge, and the table's new order. */

.chart {
  display: grid;
  grid-template:
    "choice choice" auto
    "up plot" clamp(9rem, 40dvh - 8.8rem, 20rem)
    ". across" 1.3rem
    ". axis" auto
    "legend legend" auto / 4.1rem minmax(0, 1fr);
  margin: 0;
  font-size: 0.78rem;
  color: var(--muted-foreground);
}

.segmented { grid-area: choice; justify-self: start; margin-bottom: 0.6rem }
.axis { grid-area: axis; text-align: center }
.chart :global(figcaption) { grid-area: legend }

.plot {
  position: relative;
  grid-area: plot;
  container-type: size;
  isolation: isolate;
  cursor: crosshair;
  background: var(--chart-blank);
  box-shadow: 0 0 0 1px var(--line);
}

.ticks { position: relative; white-space: nowrap }
.ticks span { position: absolute }
.ticks span::after { position: absolute; content: ""; background: var(--muted-foreground) }
.up { grid-area: up }
.up span { right: 0; padding-right: 0.5rem; translate: 0 50% }
.up span::after { top: 50%; right: 0; width: 4px; height: 1px }
.across { grid-area: across }
.across span { padding-top: 0.3rem; translate: -50% 0 }
.across span::after { top: 0; left: 50%; width: 1px; height: 4px }
