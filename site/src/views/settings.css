.settings { display: grid; gap: 0.95rem }

.setting { display: grid; gap: 0.4rem }
.setting header { display: flex; gap: 0.5rem; align-items: baseline; justify-content: space-between }
.setting header > :first-child { font-size: 0.85rem; font-weight: 500 }
.setting output { font-weight: 600; color: var(--in-reach); white-space: nowrap }
.setting input { width: 100%; margin: 0 }
.setting small { color: var(--muted-foreground); line-height: 1.35 }

.segmented { display: grid; grid-template-columns: 1fr 1fr }
.segmented [aria-pressed="true"] { color: var(--space); background: var(--in-reach) }

/* The hints differ in length, and the sliders shouldn't move when the goal does. */
.segmented + small { min-height: 2lh }

@media (34rem <= width < 76rem) {
  .settings { grid-template-columns: 1fr 1fr; gap: 0.8rem 2rem; align-items: start }
}

/* In a laptop's side column, the sliders close up to leave the counts in sight. */
@media (width >= 76rem) and (height < 58rem) {
  .settings { gap: 0.4rem }
  .setting:has(> header + input) { gap: 0.15rem }
}
