.home {
  display: grid;
  grid-template-columns: minmax(0, 1fr) minmax(0, 1.1fr);
  align-items: start;
  gap: 2rem 3.5rem;
  max-width: 76rem;
  margin: 0 auto;
  padding: 2.5rem 1.5rem 3rem;
}

.pitch { display: grid; gap: 1.4rem; grid-template-columns: minmax(0, 1fr) }
h1 { font-size: clamp(2rem, 4vw, 3rem); line-height: 1.08; letter-spacing: -0.025em }
.lead { color: var(--muted-foreground); font-size: 1.12rem }

@media (width < 56rem) {
  .home { grid-template-columns: minmax(0, 1fr); padding: 1.5rem 1rem }
}
