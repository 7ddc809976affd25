.progress { display: grid; gap: 0.7rem; padding-top: 1.2rem; border-top: 1px solid var(--line) }
.progress small { color: var(--muted-foreground); line-height: 1.35 }

svg { width: 100%; max-width: 24rem }
.dots { stroke-width: 0.5 }
.dots.in_reach { stroke-width: 0.85 }
.dots.waiting { stroke-width: 0.28 }

dl { display: grid; gap: 0.1rem; margin: 0 }
dl div { display: flex; gap: 0.55rem; align-items: center }
dl div::before { content: ""; width: 0.55rem; height: 0.55rem; border-radius: 50%; background: var(--standing) }
dt { margin: 0; color: inherit; font-weight: 400 }
dd { margin: 0 0 0 auto; font-weight: 600 }
.in_reach dd { color: var(--in-reach) }

@media (54rem <= width < 76rem) {
  .progress { padding-top: 0; border-top: 0 }
}
