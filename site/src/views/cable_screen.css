.cable { max-width: 88rem; margin: 0 auto; padding: 0.9rem 1.5rem 3rem }

header {
  display: grid;
  grid-template: "name steps progress menu" / 21.5rem minmax(0, 1fr) 21rem auto;
  align-items: center;
  gap: 0.5rem 1.25rem;
  margin-bottom: 1rem;
}
hgroup { grid-area: name; overflow-wrap: anywhere }
h1 { font-size: 1.4rem }
.steps { grid-area: steps; margin: 0; font-weight: 600 }
.menu { grid-area: menu; margin-inline-start: -0.75rem }

.other-copy { margin-block: 0 1rem }

.progress { grid-area: progress; display: grid; gap: 0.4rem }
.tally { display: flex; flex-wrap: wrap; gap: 0.2rem 0.6rem; margin: 0; padding: 0; list-style: none }
.tally li { display: flex; align-items: center; gap: 0.15rem; margin: 0; color: var(--tone); font-size: 0.78rem; font-weight: 600 }
.due { margin: 0; color: var(--muted-foreground); font-size: 0.78rem }
.lamps { display: flex; gap: min(3px, 0.3%) }
.lamps span { flex: 1; height: 8px; border-radius: 2px; background: var(--tone) }
.lamps .is-untested { opacity: 0.3 }
.lamps .is-reopened { background: #f0ad1f }

@media (width < 76rem) {
  header { grid-template: "name progress menu" "steps steps steps" / minmax(0, 1fr) 21rem auto }
}

@media (width < 48rem) {
  .cable { padding-inline: 0.75rem }
  header { grid-template: "name menu" "progress progress" "steps steps" / minmax(0, 1fr) auto }
}

@media print {
  .cable { padding: 0 }
  .certifying > header, .other-copy { display: none }
}
