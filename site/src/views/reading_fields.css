input { width: 100%; min-width: 0; font-family: var(--font-mono) }
input::placeholder { font-family: var(--font-sans) }

.with-buttons { display: flex; gap: 0.4rem }
.with-buttons button { flex: none }

.resistance, fieldset {
  display: grid;
  grid-template-columns: repeat(2, minmax(0, 1fr));
  align-items: end;
  gap: 0 0.75rem;
}
fieldset { margin: 0; padding: 0; border: 0 }
legend { margin-bottom: 0.15rem; padding: 0; font-size: 0.875rem; font-weight: 500 }
legend small, fieldset label { color: var(--muted-foreground); font-size: 0.8rem; font-weight: 400 }
