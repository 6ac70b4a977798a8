.paper {
  --background: white;
  --row-background: white;
  padding: clamp(1rem, 4vw, 2.75rem);
  border-top: 6px solid #111a21;
  border-radius: 4px;
  color: var(--foreground);
  background: white;
  box-shadow: 0 0 0 1px #11182714, 0 8px 30px #1118271f;
}
p { margin: 0 }

header { display: flex; flex-wrap: wrap; align-items: center; justify-content: space-between; gap: 1rem; margin-bottom: 1.25rem }
.kicker { color: var(--muted-foreground); font: 600 0.75rem var(--font-mono); letter-spacing: 0.14em; text-transform: uppercase }
h2 { margin: 0.3rem 0; font: 700 2rem / 1.15 Georgia, "Noto Serif", serif; overflow-wrap: anywhere }
h3 { margin: 1.75rem 0 0.25rem; font: 700 1.15rem Georgia, "Noto Serif", serif; break-after: avoid }

.seal {
  margin-inline: 0.25rem;
  padding: 0.45rem 1rem;
  rotate: -5deg;
  border: 5px double var(--tone);
  border-radius: 8px;
  color: var(--tone);
  font: 800 1.15rem var(--font-mono);
  letter-spacing: 0.12em;
  text-transform: uppercase;
}

.particulars {
  display: grid;
  grid-template-columns: repeat(auto-fit, minmax(min(17rem, 100%), 1fr));
  gap: 1rem 2rem;
  margin-top: 1rem;
  padding: 1rem 0;
  border-block: 1px solid var(--border);
}
.remark { margin-top: 0.6rem; color: var(--muted-foreground); font-size: 0.85rem }

/* On a phone a row is a card, where each part needs the whole width. */
.paper :global(td:has(.part)) { flex-basis: 100% }

footer { display: flex; flex-wrap: wrap; align-items: end; gap: 1rem 3rem; margin-top: 2rem; break-inside: avoid }
footer .remark { flex: 1 1 16rem }
.signature { display: grid; flex: 0 1 16rem; gap: 0.25rem }
.signature b { border-bottom: 1px solid; font: italic 400 1.7rem Georgia, "Noto Serif", serif }

@media print {
  .paper { padding: 0; border: 0; box-shadow: none }
  .paper :global(:is(td, th)) { min-width: 0; height: auto; padding: 0.2rem 0.3rem; font-size: 0.75rem }
  .paper :global(td small) { font-size: 0.7rem }
}
