.replay { display: grid; grid-template-columns: minmax(0, 5fr) minmax(0, 6fr); align-items: start; gap: 1.5rem }
.controls { display: flex; align-items: center; gap: 0.9rem }
.controls button { min-width: 6.2rem }
.controls input { flex: 1 }
.caption { margin: 0.5rem 0; overflow: hidden; font-weight: 600; text-overflow: ellipsis; white-space: nowrap }

@media screen and (width >= 56rem) {
  .player { position: sticky; top: 0.75rem; max-height: calc(100dvh - 1.5rem); overflow-y: auto }
}

@media (width < 56rem) {
  .replay { grid-template-columns: minmax(0, 1fr) }
}
