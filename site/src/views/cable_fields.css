.fields { display: grid; grid-template-columns: repeat(2, minmax(0, 1fr)); align-items: start; gap: 0.6rem 0.9rem }
.whole { grid-column: 1 / -1 }
input { width: 100%; min-width: 0 }
small.whole { color: var(--muted-foreground) }
