/* The map runs to the edges of its column, and takes whatever height the chart leaves. */
.stage {
  position: relative;
  display: flex;
  flex: 1 0 22rem;
  flex-direction: column;
  margin: -1.25rem -1.25rem 0;
  padding: 0.8rem 1.25rem 0.4rem;
  overflow: hidden;
  background: var(--sky);
  border-bottom: 1px solid var(--line);
}

.stage.whole { margin-bottom: -1.25rem }

hgroup { z-index: 1; display: grid; gap: 0; text-shadow: 0 0 6px var(--sky), 0 0 3px var(--sky) }
hgroup h2 { font-size: 1.5rem }
hgroup p { margin: 0; font-size: 0.85rem; color: var(--muted-foreground) }

/* Holds the chart still (see chart.css): only its width may decide how many lines this takes, and
   never its words. So its parts have set heights, here and in the queries at the end. */
.trip { display: grid; gap: 0.35rem; container-type: inline-size }
.trip header { display: flex; align-items: center; justify-content: space-between; height: 1.4rem }
.trip h3 { font-size: 0.95rem; color: var(--craft) }
.trip small, .trip .link { font-size: 0.78rem }
.trip small { color: var(--muted-foreground) }

.check { height: 1lh }
.trip .pick-note { height: 1.125rem; margin-block: -0.3rem -0.4rem; line-height: 1.125rem; color: var(--past-limit) }

dl { display: grid; grid-template-columns: 1fr 1.4fr 1fr; gap: 0 0.5rem; margin: 0 }
dl div { display: grid; grid-row: span 3; grid-template: subgrid / auto; gap: 0 }
dt, dd { margin: 0; font-size: 0.8rem; color: var(--muted-foreground); white-space: nowrap }
dt + dd { font-size: 1.05rem; font-weight: 600; line-height: 1.3; color: var(--foreground) }
.total dt + dd { color: var(--in-reach) }
.too-fast .total dt + dd { color: var(--foreground) }
.trip .total.over dd, .too-fast :is(h3, .arrival-speed) { color: var(--past-limit) }

.days h3 { margin-bottom: 0.3rem; font-size: 0.85rem }
.days ol { display: grid; grid-template-columns: repeat(auto-fill, minmax(7.4rem, 1fr)); gap: 0.3rem; margin: 0; padding: 0; list-style: none }
.days li { margin: 0 }
.days button { display: grid; gap: 0; justify-content: start; width: 100%; padding: 0.2rem 0.35rem; font-size: 0.75rem; line-height: 1.3; text-align: left; white-space: nowrap; border: 1px solid var(--line); border-radius: 0.4rem }
.days button:hover { border-color: var(--input) }
.days button[aria-current="true"] { border-color: var(--craft) }
.days span { color: var(--muted-foreground) }
.days strong { color: var(--in-reach) }

/* Where the column is as tall as the window, the map gives up some room to the days. */
@media (width >= 54rem) {
  .stage.short { flex-basis: 19.5rem }
}

/* Holds the chart still (see chart.css): these keep room for the longest words at each width. */
@container (width < 26rem) {
  .check { height: 2lh }
}

@container (width < 23.5rem) {
  dl { grid-template-columns: repeat(3, 1fr) }
  dt { height: 2lh; align-content: end }
  .laps { display: block }
}

@container (width < 21.5rem) {
  dd:last-child { height: 2lh; white-space: normal }
}

/* The longest headings and dates need this on the narrowest phones. */
@media (width < 23rem) {
  .trip header { flex-direction: column; align-items: start; height: 2.7rem }
  dt + dd { font-size: 0.95rem }
}
