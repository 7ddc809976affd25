.results { display: grid; grid-template-columns: minmax(0, 1fr); gap: 0.7rem; container-type: inline-size }

header { display: flex; flex-wrap: wrap; gap: 0.5rem; align-items: center }
header h2 { margin-right: auto }
header :global(input[type="search"]) { width: min(100cqw - 16.5rem, 10rem) }

.row-link { font-weight: 600 }
strong { color: var(--in-reach) }

/* A window's two days may go on two lines. */
.window { display: inline-block; font-size: 0.9em; line-height: 1.25; color: var(--muted-foreground); white-space: normal }
.window span { white-space: nowrap }

.empty { padding-block: 4rem }
.empty button { margin-bottom: 0.8rem }

/* Holds the chart still (see chart.css): a row with a badge is no taller than the rest. */
.results :global(td:has(.your-dates)) { padding-block: 0 }

/* Holds the chart still (see chart.css): a pick sorts the table again, and the browser would scroll
   the page to follow a row. */
:global(.finder:has(.plot:hover)) .results { overflow-anchor: none }

/* The queries below fit the table to its room by changing these variables. A column is known by its
   label in results.stet, wherever it stands. */
.results :global(table) {
  --cell-padding: 0.35rem;
  --makeup-display: table-cell;
  --size-display: table-cell;
  --star-width: 48px;
  --star-padding: var(--cell-padding);
}

.results :global(:is(th, td)) { padding-inline: var(--cell-padding) }
.results :global(:is(th[aria-label="Made of"], td[data-label="Made of"])) { display: var(--makeup-display) }
.results :global(:is(th[aria-label="Size"], td[data-label="Size"])) { display: var(--size-display) }
.results :global(:is(th[aria-label="Star"], td[data-label="Star"])) { width: var(--star-width); padding-inline: var(--star-padding) }

/* The queries go from the widest to the narrowest. A table is .crowded if it has a column for the
   pass or the window, and .windowed if it has the window's, which is wide. */

/* To make room for an added column, a heading's arrow goes above its word, and the stars close up. */
@container (width < 37rem) {
  .crowded :global(th button) { flex-direction: column-reverse; gap: 0; align-items: start; height: auto; padding-bottom: 0.3rem }
  .crowded :global(th.numeric button) { align-items: end }
  .crowded :global(table) { --star-width: 1.8rem; --star-padding: 0 }
}

/* A narrow table does without what an asteroid is made of, and then without its size. With a window,
   each goes sooner. */
@container (width < 32rem) {
  .windowed :global(table) { --makeup-display: none }
}

@container (width < 28.5rem) {
  .results :global(table) { --makeup-display: none }
  .windowed :global(table) { --size-display: none }
}

@container (width < 26rem) {
  .crowded :global(table) { --cell-padding: 0.15rem }
  .crowded :global(:is(th, td)) { font-size: 0.8rem }
}

/* Where the search box would be too narrow to read, the heading leaves it the row. */
@container (width < 25.25rem) {
  header h2 { width: 100% }
  header :global(input[type="search"]) { width: max(100cqw - 9.5rem, 8.75rem) }
}

@container (width < 24rem) {
  .results :global(table) { --size-display: none }
}

@container (width < 22rem) {
  .windowed .launch { display: inline-block; line-height: 1.25; white-space: normal }
}

/* On the narrowest phones, even the plain table has to close up. */
@container (width < 20.5rem) {
  .results :global(table) { --cell-padding: 0.15rem; --star-width: 1.8rem; --star-padding: 0 }
}
