// The grid reads two ditto marks as the quotes round one cell, which swallows the rows between
// them. So it's kept from getting such a paste.
import browser
import extra/data_table/clipboard_text
import widgets/toasts

// This has to hear a paste before the grid does. One into a cell's own field is just typing.
pub fn refuse_joined_lines(paste: ClipboardEvent, editor_id: HtmlName) {
  if paste.target?.as<Element>()?.id == editor_id { return }
  if not joins_lines(paste.clipboard_data?.get_data("text/plain") else return) { return }
  paste.prevent_default()
  paste.stop_propagation()
  toasts.show(
    "Nothing was pasted, since quotes would join two of its lines. Write out any ditto marks, and keep each cell to one line.",
    kind: :error,
    duration: 10s,
  )
}

fn joins_lines(pasted: Str) -> Bool {
  clipboard_text.read(pasted).any(cells => cells.any(cell => cell.has('\n')))
}
