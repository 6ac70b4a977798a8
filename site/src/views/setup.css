.setup { display: grid; grid-template-columns: 21.5rem minmax(0, 1fr); align-items: start; gap: 1.25rem }
.card { padding: 1rem }
header { display: flex; align-items: center; justify-content: space-between; margin-bottom: 0.6rem }
h2 { margin: 0; font-size: 1.05rem }

@media (width < 56rem) {
  .setup { grid-template-columns: minmax(0, 1fr) }
}
