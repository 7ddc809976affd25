.results { display: grid; grid-template-columns: minmax(0, 1fr); gap: 0.7rem }

header { display: flex; flex-wrap: wrap; gap: 0.5rem; align-items: center }
header h2 { margin-right: auto }
header :global(input) { width: 10rem }

.row-link { font-weight: 600 }
strong { color: var(--in-reach) }

.empty { padding-block: 4rem }
