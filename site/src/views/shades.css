.band-0 { --shade: #fdf3a7 }
.band-1 { --shade: #d3ee7c }
.band-2 { --shade: #97e27f }
.band-3 { --shade: #5ad394 }
.band-4 { --shade: #2fbfa7 }
.band-5 { --shade: #22a6b3 }
.band-6 { --shade: #268bb8 }
.band-7 { --shade: #3570b8 }
.band-8 { --shade: #303a60 }
.band-9 { --shade: #283153 }
.band-10 { --shade: #212946 }
.band-11 { --shade: #1a213a }

/* The hatching is a mask on a layer of its own, since a pattern would stretch with the cells. */
.too-fast { --shade: #5a3048; mask-image: repeating-linear-gradient(-45deg, black 0 1.5px, #0006 1.5px 5px) }

/* It fills a box that has `container-type: size` and `isolation: isolate`, on which the sizes and the
   stacking below rely. That's .plot in chart.css, or .picture in card_chart.css. */
.shades { position: relative; height: 100% }
.shades svg { position: absolute; width: 100%; height: 100%; shape-rendering: crispEdges }
path { fill: var(--shade) }

/* A small cell could fall between the screen's pixels, so a bright one grows to at least two pixels
   each way. The stroke is either nothing or over a pixel wide, since a thinner one is drawn faint. */
.bright path {
  --shortfall: calc(2px - min(100cqw / var(--columns), 100cqh / var(--rows)));
  stroke: var(--shade);
  stroke-width: clamp(0px, 1000 * var(--shortfall), max(var(--shortfall), 1.1px));
  vector-effect: non-scaling-stroke;
}

/* Bright cells show through the rings and the bracket, on one pixel of every two each way. The
   stripes are a little over a pixel wide, since at a display scale such as 125% those of just 1px can
   be blurred so that none of the screen's pixels is fully bright. */
.showing-through {
  --every-other: black 0 1.2px, transparent 1.2px 2px;
  z-index: 1;
  pointer-events: none;
  mask-image: repeating-linear-gradient(to right, var(--every-other)), repeating-linear-gradient(var(--every-other));
  mask-composite: intersect;
}

/* The bracket's lines lie outside the window's cells, which keep their own colors. */
.bracket { box-sizing: content-box; border: solid var(--in-reach); border-width: 3px 1px; border-inline-color: var(--in-reach-faint) }
.shades .bracket { position: absolute; inset-block: -3px; margin-left: -1px; pointer-events: none }
figcaption .bracket { width: 0.8rem; height: 0.45rem; border-block-width: 2px }

figcaption { display: flex; flex-wrap: wrap; gap: 0.1rem 1.2rem; justify-content: end; margin-top: 0.4rem; font-size: inherit; white-space: nowrap }
figcaption div { display: flex; gap: 0.4rem; align-items: center }
figcaption i { width: 1.5rem; height: 0.7rem; background: var(--shade) }
figcaption .costs { gap: 0; width: 100% }
.costs i { flex: 1; width: 0; height: 0.55rem }
.costs > :first-child { margin-right: 0.4rem }
.costs > :last-child { margin-left: 0.4rem }
figcaption strong { margin-inline: 0.4rem; color: var(--foreground) }
