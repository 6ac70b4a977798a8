.home {
  display: grid;
  grid-template-columns: minmax(0, 1fr) minmax(0, 1.1fr);
  align-items: start;
  gap: 2rem 3.5rem;
  max-width: 76rem;
  margin: 0 auto;
  padding: 2.5rem 1.5rem 3rem;
}

.pitch { display: grid; gap: 1.4rem; grid-template-columns: minmax(0, 1fr) }
h1 { font-size: clamp(2rem, 4vw, 3rem); line-height: 1.08; letter-spacing: -0.025em }
.pitch > h2 { margin: 0.75rem 0 -1.1rem; font-size: 1.1rem }
.lead { color: var(--muted-foreground); font-size: 1.12rem }

.pitch > * { margin: 0 }

.rules { display: grid; gap: 0.85rem; padding: 1.5rem 0 0; border-top: 1px solid var(--border); list-style: none }
.rules li { display: flex; align-items: center; gap: 0.75rem; margin: 0 }
.rules :global(svg) { flex: none; width: 20px; height: 20px; color: var(--primary-text) }

@media (width < 56rem) {
  .home { grid-template-columns: minmax(0, 1fr); padding: 1.5rem 1rem }
}
