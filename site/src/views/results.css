.results { display: grid; grid-template-columns: minmax(0, 1fr); gap: 0.7rem; container-type: inline-size }

header { display: flex; flex-wrap: wrap; gap: 0.5rem; align-items: center }
header h2 { margin-right: auto }
header :global(input[type="search"]) { width: min(100cqw - 16.5rem, 10rem) }

/* Where the search box would be too narrow to read, the heading leaves it the row. */
@container (width < 25.25rem) {
  header h2 { width: 100% }
  header :global(input[type="search"]) { width: max(100cqw - 9.5rem, 8.75rem) }
}

.row-link { font-weight: 600 }
strong { color: var(--in-reach) }

.empty { padding-block: 4rem }
.empty button { margin-bottom: 0.8rem }

.results :global(:is(th, td)) { padding-inline: 0.35rem }

/* A marked row is no taller than the rest, since a change in the page's length can move the chart. */
.results :global(td:has(.your-dates)) { padding-block: 0 }

/* A narrow table does without what an asteroid is made of, and then without its size. */
@container (width < 28.5rem) {
  .results :global(:is(th, td):nth-child(2)) { display: none }
}

@container (width < 24rem) {
  .results :global(:is(th, td):nth-child(3)) { display: none }
}

/* To make room for an added column, a heading's arrow goes above its word, and the stars close up. */
@container (width < 37rem) {
  .crowded :global(th button) { flex-direction: column-reverse; gap: 0; align-items: end; height: auto; padding-bottom: 0.3rem }
  .crowded :global(th:nth-child(-n + 2) button) { align-items: start }
  .crowded :global(:is(th, td):last-child) { width: 1.8rem !important; min-width: 0 !important; padding: 0 }
}

@container (width < 26rem) {
  .crowded :global(:is(th, td)) { padding-inline: 0.15rem; font-size: 0.8rem }
}

/* On the narrowest phones, even the plain table has to close up. */
@container (width < 20.5rem) {
  .results :global(:is(th, td)) { padding-inline: 0.15rem }
  .results :global(:is(th, td):last-child) { width: 1.8rem !important; min-width: 0 !important; padding: 0 }
}

/* A window's two days may go on two lines. It's a wide column, so the optional two go sooner. */
.window { display: inline-block; font-size: 0.9em; line-height: 1.25; color: var(--muted-foreground); white-space: normal }
.window span { white-space: nowrap }

@container (width < 32rem) {
  .windowed :global(:is(th, td):nth-child(2)) { display: none }
}

@container (width < 28.5rem) {
  .windowed :global(:is(th, td):nth-child(3)) { display: none }
}

@container (width < 22rem) {
  .windowed .launch { display: inline-block; line-height: 1.25; white-space: normal }
}
