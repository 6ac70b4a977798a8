.cable { max-width: 88rem; margin: 0 auto; padding: 1.1rem 1.5rem 3rem }

header { display: flex; flex-wrap: wrap; align-items: center; gap: 0.75rem 1.5rem; margin-bottom: 0.5rem }
hgroup { flex: 1 1 14rem; min-width: 0 }
h1 { font-size: 1.5rem }

.steps { margin-bottom: 1rem }

.progress { flex: 0 1 24rem; display: grid; gap: 0.4rem }
.tally { display: flex; flex-wrap: wrap; gap: 0.2rem 0.9rem; margin: 0; padding: 0; list-style: none }
.tally li { display: flex; align-items: center; gap: 0.25rem; margin: 0; color: var(--tone); font-size: 0.85rem; font-weight: 600 }
.lamps { display: flex; gap: min(3px, 0.3%) }
.lamps span { flex: 1; height: 8px; border-radius: 2px; background: var(--tone) }
.lamps .is-untested { opacity: 0.3 }

@media (width < 48rem) {
  .cable { padding-inline: 0.75rem }
  .progress { flex-grow: 1 }
}

@media print {
  .cable { padding: 0 }
  .certifying > header, .steps { display: none }
}
