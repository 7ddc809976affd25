/* The map runs to the edges of its column, and takes whatever height the chart leaves. */
.stage {
  position: relative;
  display: flex;
  flex: 1 0 22rem;
  flex-direction: column;
  margin: -1.25rem -1.25rem 0;
  padding: 0.8rem 1.25rem 0.4rem;
  overflow: hidden;
  background: #050812;
  border-bottom: 1px solid var(--line);
}

.stage.whole { margin-bottom: -1.25rem }

hgroup { z-index: 1; display: grid; gap: 0; text-shadow: 0 0 6px #050812, 0 0 3px #050812 }
hgroup h2 { font-size: 1.5rem }
hgroup p { margin: 0; font-size: 0.85rem; color: var(--muted-foreground) }

.trip { display: grid; gap: 0.35rem }
.trip header { display: flex; align-items: center; justify-content: space-between; height: 1.4rem }
.trip h3 { font-size: 0.95rem; color: var(--craft) }
.trip small, .trip .link { font-size: 0.78rem }
.trip small { color: var(--muted-foreground) }

/* On a phone the small lines may wrap, so the three columns share their rows. */
dl { display: grid; grid-template-columns: 1fr 1.4fr 1fr; gap: 0 0.5rem; margin: 0 }
dl div { display: grid; grid-row: span 3; grid-template: subgrid / auto; gap: 0 }
dt + dd, .laps { white-space: nowrap }
dt, dd { margin: 0; font-size: 0.8rem; color: var(--muted-foreground) }
dt + dd { font-size: 1.05rem; font-weight: 600; line-height: 1.3; color: var(--foreground) }
.total dt + dd { color: var(--in-reach) }
.too-fast .total dt + dd { color: var(--foreground) }
.trip .total.over dd, .too-fast :is(h3, .arrival-speed) { color: #fb8f8f }

@media (width < 30rem) {
  dl { grid-template-columns: repeat(3, 1fr) }
}
