.left-out { display: flex; align-items: center; justify-content: space-between; gap: 0.75rem; overflow-wrap: anywhere }
.left-out q { font-weight: 650 }
.left-out button { flex: none }
