.what { display: grid; grid-template-columns: 1rem minmax(0, 1fr); align-items: center; gap: 0 0.5rem; overflow-wrap: anywhere }
.what > small { grid-column: 2 }
.what button { text-align: start }
.what :global(svg) { color: var(--tone, var(--primary-text)); stroke-width: 2.5 }
b { font-weight: 600 }
q { color: var(--foreground) }
small { display: block; color: var(--muted-foreground); font-size: 0.8rem; font-weight: 400 }
.by small { white-space: nowrap }

.kind-pass { --tone: var(--green) }
.kind-fault { --tone: var(--red) }
.kind-repair { --tone: var(--amber) }
