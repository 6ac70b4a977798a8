form { display: grid; grid-template-columns: minmax(0, 1fr); gap: 0.7rem }
.segmented { display: flex }
.segmented button { flex: 1 }
.buttons { display: flex; gap: 0.4rem }
.buttons .primary { flex: 1 }

.verdict {
  margin: 0;
  padding: 0.45rem 0.7rem;
  border-radius: var(--radius);
  color: var(--tone);
  background: color-mix(in srgb, var(--tone) 11%, transparent);
  font-size: 0.875rem;
  font-weight: 600;
}
.verdict.is-untested { font-weight: 400 }
