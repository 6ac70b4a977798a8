// The pasted rows that were taken for headings, each until it's dismissed.
import ../store

pub view LeftOutRows(id: Text) {
  for row in store.headings(id) key row {
    <p class="alert warning left-out" role="alert">
      <span>
        <q>{row}</q>
        " has no digits, so it was taken for a heading and left out. If it’s a wire, add it with numbered terminals."
      </span>
      <button class="small" aria-label="Dismiss “{row}”" on.click={store.dismiss_heading(id, row)}>
        "Dismiss"
      </button>
    </p>
  }
}
