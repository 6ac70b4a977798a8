.offer { display: flex; flex-wrap: wrap; align-items: center; gap: 0.75rem }
.spellings { gap: 0.4rem }

/* Two spellings may differ only by a space. */
.spellings span { overflow-wrap: anywhere; white-space: pre-wrap }
