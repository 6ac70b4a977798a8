.sign-off { max-width: 64rem; margin: 0 auto }
.toolbar { display: flex; align-items: end; justify-content: space-between; gap: 1rem }
.toolbar > p { align-self: center; margin: 0; color: var(--muted-foreground) }
.toolbar > button { flex: none }
form { display: flex; flex: 1; flex-flow: row wrap; align-items: end; gap: 0.6rem }
form button { align-self: end }
form .alert { padding-block: 0.35rem }

@media print {
  .toolbar { display: none }
}
