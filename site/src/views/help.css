header { display: flex; align-items: center; justify-content: space-between }
h2 { margin: 0 }
h3 { margin: 1rem 0 0.2rem; font-size: 0.95rem; color: var(--in-reach) }
p { margin: 0 }
p + p { margin-top: 0.5rem }
