.bench {
  display: grid;
  grid-template: "entry picture advice" / 21.5rem minmax(0, 1fr) 21rem;
  align-items: start;
  gap: 1.25rem;
}
.entry { grid-area: entry }
.entry.card { padding: 1rem }
.entry header { display: grid; grid-template-columns: minmax(0, 1fr) auto; align-items: center; gap: 0.5rem; margin-bottom: 0.75rem; padding-bottom: 0.75rem; border-bottom: 1px solid var(--border) }
.entry select { grid-column: 1 / -1; width: 100%; font-weight: 650 }
.wire-due { grid-column: 1 / -1; margin: 0; color: var(--muted-foreground); font-size: 0.9rem }
.wire-due b { color: var(--foreground); font-weight: 600 }
.last { grid-column: 1 / -1; color: var(--muted-foreground); font-size: 0.8rem }
.route { margin: 0; color: var(--muted-foreground); font-size: 0.9rem }
.route b { color: var(--foreground); font-family: var(--font-mono) }
.picture { grid-area: picture }
.advice { grid-area: advice }
.key { margin: 0.5rem 0 0; color: var(--muted-foreground); font-size: 0.8rem; text-align: center }

/* The form and the diagnosis stay in view beside a long cable. */
@media screen and (width >= 48rem) {
  .entry, .advice { position: sticky; top: 0.75rem; max-height: calc(100dvh - 1.5rem); overflow-y: auto }
}

@media (width < 76rem) {
  .bench { grid-template: "entry picture" auto "entry advice" 1fr / 20rem minmax(0, 1fr) }
}

@media (width < 48rem) {
  .bench { grid-template: "entry" "advice" "picture" / minmax(0, 1fr) }
}
