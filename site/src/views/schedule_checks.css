.alert { display: flex; align-items: center; justify-content: space-between; gap: 0.75rem; padding-block: 0.5rem }
button { flex: none }
