@import "stet/look";

@palette { color: #4fd8c0; gray: cool }

/* Each view has its own sheet beside it. This one has the page's columns, and every color but those
   of the chart's bands, in shades.css, and of the sun and the planets on the map. */
:root:has(.dark), .finder {
  --space: #080c18;
  --panel: #0f1526;
  --line: #222b45;
  --sky: #050812;
  --chart-blank: #0b1020;
  --background: var(--space);
  --card: var(--panel);
  --popover: #141b30;
  --border: var(--line);
  --muted: #182038;
  --secondary: #1c2540;
  --accent: #16203a;
  --input: #5a6790;
  --muted-foreground: #98a4c2;
  --font-size: 14px;

  --in-reach: #5eead4;
  --in-reach-faint: #5eead480;
  --nothing-found: #566184;
  --waiting: #a78bfa;
  --craft: #ffb454;
  --past-limit: #fb8f8f;

  font-variant-numeric: tabular-nums;
}

.in_reach { --standing: var(--in-reach) }
.nothing_found { --standing: var(--nothing-found) }
.waiting { --standing: var(--waiting) }

.dots { fill: none; stroke: var(--standing); stroke-linecap: round }

.finder {
  display: grid;
  grid-template-columns: 19rem minmax(0, 1fr) minmax(0, 0.92fr);
  min-height: 100dvh;
}

.finder > aside, .finder > article {
  position: sticky;
  top: 0;
  display: flex;
  flex-direction: column;
  gap: 1.1rem;
  height: 100dvh;
  padding: 1.25rem;
  overflow-y: auto;
  background: var(--panel);
}

.finder > aside { border-right: 1px solid var(--line) }
.finder > article { gap: 0.8rem; border-left: 1px solid var(--line) }

.finder > aside > footer { display: flex; justify-content: space-between; margin: auto -0.5rem -0.5rem }

.finder h1 { display: flex; gap: 0.6rem; align-items: center; font-size: 1.25rem; line-height: 1.15 }
.finder h1 svg { flex: none; width: 2.3rem; height: 2.3rem; color: var(--in-reach); stroke-width: 1.5 }
.finder h1 + p { margin-top: 0.6rem; color: var(--muted-foreground) }

.finder > main { display: grid; gap: 1.5rem; align-content: start; min-width: 0; padding: 1.25rem }
.finder > main h2 { margin-block: 0; font-size: 1.1rem }

/* On a tablet, the settings go across the top. */
@media (width < 76rem) {
  .finder { grid-template-columns: repeat(2, minmax(0, 1fr)) }

  .finder > aside {
    position: static;
    display: grid;
    grid-column: 1 / -1;
    grid-template: "title links" auto "settings progress" auto / minmax(0, 2fr) minmax(0, 1fr);
    gap: 1rem 2rem;
    height: auto;
    border-right: 0;
    border-bottom: 1px solid var(--line);
  }

  .finder > aside > footer { grid-area: links; margin: 0 -0.5rem auto }
}

/* On a phone there's one column, with the chosen asteroid ahead of the long table. */
@media (width < 54rem) {
  .finder { grid-template-columns: minmax(0, 1fr) }
  .finder > aside { display: flex }
  .finder > main { display: contents }
  .finder > main > section { padding: 1.25rem 1rem }
  .finder > main > .results:has(table) { order: 1 }
  .finder > article { position: static; height: auto; border-block: 1px solid var(--line); border-left: 0 }
}
