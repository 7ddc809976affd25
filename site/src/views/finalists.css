.finalists { display: grid; gap: 0.7rem }
.finalists > header { display: grid; grid-template-columns: 1fr auto; align-items: center }
small { grid-column: 1 / -1; color: var(--muted-foreground) }
.more { display: flex; gap: 0.25rem; align-items: center; font-weight: 600; line-height: 1.2; text-decoration: none }

/* The cards keep to one row, so that starring an asteroid doesn't move the table under the pointer. */
ul {
  display: flex;
  gap: 8px;
  overflow-x: auto;
  margin: -0.45rem 0 0;
  padding: 0.45rem 0 0;
  list-style: none;
}

li {
  position: relative;
  flex: 0 1 33.3%;
  min-width: 6.9rem;
  margin: 0;
  padding: 0.3rem 0.4rem 0.5rem;
  background: var(--panel);
  border: 1px solid var(--line);
  border-radius: 0.6rem;
}

li:hover { border-color: var(--input) }
li:has([aria-current="true"]) { border-color: var(--in-reach) }
li header { display: flex; align-items: center; justify-content: space-between; margin-right: -0.25rem }
li p { display: flex; gap: 0.3rem; align-items: center; margin: 0; font-size: 0.78rem; line-height: 1.4; color: var(--muted-foreground); white-space: nowrap }
li p :global(svg) { width: 0.75rem; height: 0.75rem }
li strong { font-size: 0.95rem; color: var(--in-reach) }

/* Holds the chart still (see chart.css): the badge sits on the card's top edge, and takes no room. */
li :global(.your-dates) { position: absolute; top: -0.45rem; left: 0.4rem }

/* The whole card chooses its asteroid. */
.name { position: static; font-weight: 600 }
.name::after { position: absolute; inset: 0; z-index: 1; content: "" }

.dropped { display: flex; flex-wrap: wrap; gap: 0 0.5rem; align-items: center; margin: 0; color: var(--muted-foreground) }
.dropped span { display: inline-flex; align-items: center; color: var(--foreground) }
