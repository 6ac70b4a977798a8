@import "stet/look";

@palette { color: #1d5c8f; gray: cool }

:root {
  --font-mono: ui-monospace, "SF Mono", "Cascadia Mono", "DejaVu Sans Mono", Menlo, monospace;
  --green: light-dark(#137545, #4fd694);
  --red: light-dark(#c0271d, #ff7468);
  --amber: light-dark(#8a5a00, #ffc247);
}

/* A wire's standing has the colors of a signal's aspects. */
.is-untested { --tone: light-dark(#5d6d79, #8da0ae) }
.is-part_tested { --tone: light-dark(#0b6aa8, #6cc4ff) }
.is-reopened { --tone: var(--amber) }
.is-on_hold { --tone: light-dark(#6b46c1, #c3a6ff) }
.is-failed { --tone: var(--red) }
.is-accepted { --tone: var(--green) }

.masthead {
  display: flex;
  align-items: center;
  justify-content: space-between;
  gap: 1rem;
  padding: 0.7rem 1.5rem;
  background: #111a21;
}
.masthead a {
  display: inline-flex;
  align-items: center;
  gap: 0.5rem;
  color: white;
  font-size: 0.95rem;
  font-weight: 650;
  text-decoration: none;
}
.masthead a.back { color: #c5d2db; font-size: 0.85rem; font-weight: 500 }
.masthead a svg { color: #ffc247 }

.standing {
  display: inline-flex;
  align-items: center;
  gap: 0.25rem;
  padding: 0.1rem 0.55rem 0.1rem 0.4rem;
  border-radius: 99px;
  color: var(--tone);
  background: color-mix(in srgb, var(--tone) 12%, transparent);
  font-size: 0.78rem;
  font-weight: 650;
  white-space: nowrap;
}
.standing svg { width: 13px; height: 13px; stroke-width: 3 }

.field { display: grid; grid-template-columns: minmax(0, 1fr) }
.field > label { margin-bottom: 0.2rem }

.form-dialog { width: min(34rem, 100vw - 1.5rem); max-width: none }
.form-dialog form { --gap: 0.8rem }
.form-dialog h3 { margin: 0.3rem 0 0; font-size: 1rem }
.form-dialog h3 small { font-weight: 400 }

@media (width < 48rem) {
  .masthead { padding-inline: 0.75rem }
  .masthead a.back { display: none }
}

@media print {
  .masthead { display: none }
}
