.evidence { display: grid; grid-template-columns: repeat(auto-fit, minmax(13rem, 1fr)); gap: .5rem 1rem; margin: 0 }
.evidence > div { display: grid; gap: .15rem; align-content: start }
dt { font-weight: 600; color: var(--foreground) }
dd { margin: 0 }
small { display: block; color: var(--muted-foreground) }
.left-out { margin: 0 }
