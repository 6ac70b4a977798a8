.card { --gap: 0.8rem; padding: 1rem }
header { display: flex; flex-wrap: wrap; align-items: center; gap: 0.5rem }
h2 { flex: 1 1 11rem; margin: 0; font-size: 1.05rem }
h2 small { font-weight: 400 }
