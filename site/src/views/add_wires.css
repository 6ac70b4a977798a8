form { display: flex; flex-flow: row wrap; align-items: end; gap: 0.6rem }
form label { flex: 0 1 6rem; min-width: 0 }
form input { width: 100%; min-width: 0 }
form button { align-self: end }
