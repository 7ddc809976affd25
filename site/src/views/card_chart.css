.card-chart { margin: 0 0 0.3rem; font-size: 0.65rem; line-height: 1.4; color: var(--muted-foreground); white-space: nowrap }
.picture { height: clamp(5.5rem, 7.5vw, 9rem); container-type: size; isolation: isolate; background: var(--chart-blank) }
.picture:has(:global(.bracket)) { margin-block: 3px }
.picture :global(.ring) { width: 15px; height: 15px }
.months { display: flex; flex-wrap: wrap; gap: 0 0.1rem; justify-content: space-between }

/* Holds the chart still (see chart.css): a pick can change the months, but not whether they wrap. */
.months span { width: 8ch }
.months span + span { text-align: right }

.onward { text-align: center }
