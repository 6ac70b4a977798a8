section { display: grid; gap: 0.55rem }
header { display: flex; align-items: center; justify-content: space-between; min-height: 2rem }
h2 { margin: 0; font-size: 1.05rem }

article {
  display: grid;
  grid-template-columns: minmax(0, 1fr) auto;
  align-items: center;
  gap: 0.2rem 0.5rem;
  padding: 0.55rem 0.65rem 0.65rem 0.8rem;
  border: 1px solid var(--border);
  border-inline-start: 4px solid var(--tone);
  border-radius: 8px;
  background: var(--card);
}
article:hover { border-color: var(--tone) }
h3 { margin: 0; font-size: 0.92rem; line-height: 1.25 }
p { grid-column: 1 / -1; margin: 0; color: var(--muted-foreground); font-size: 0.83rem; line-height: 1.4 }
.calm { padding: 1rem; border: 1px dashed var(--border); border-radius: 8px }
