.facts { display: grid; grid-template-columns: 6.2rem minmax(0, 1fr); align-content: start; align-items: baseline; gap: 0.3rem 0.5rem; margin: 0; font-size: 0.875rem }
dt { margin: 0; color: var(--muted-foreground); font-weight: 400 }
dd { margin: 0; color: var(--foreground); overflow-wrap: anywhere }
