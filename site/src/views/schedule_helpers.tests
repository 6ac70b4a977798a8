// Reads and changes the wiring schedule in Setup. Its lines count from 1.
import test_tabs { BrowserTab, css }
import ./helpers { rows }

pub fn add_run(tab: BrowserTab, count: Int, near: Str, far: Str) {
  tab.type("How many", "{count}")
  tab.type("First near", near)
  tab.type("First far", far)
  tab.click("Add wires")
}

pub fn paste_in_dialog(tab: BrowserTab, text: Str) {
  tab.click("Paste from a spreadsheet")
  tab.type("Rows", text)
  tab.click("Add these wires")
}

pub fn wires(tab: BrowserTab) -> List<Text> { rows(tab, "Wiring schedule") }

pub table Column | place: Int {
  label          | 2
  near           | 3
  far            | 4
  circuit        | 5
}

pub fn cell(line: Int, column: Column) -> Text {
  css("tbody tr[aria-rowindex='{line + 1}'] td:nth-child({column.place})")
}

pub fn paste_in_grid(tab: BrowserTab, column: Column, text: Str) {
  tab.click(cell(1, column))
  tab.paste(css("[role=grid]"), text)
}

pub const editor = css("tbody td input:not([type=checkbox])")

// Leaves the edit open.
pub fn type_in_cell(tab: BrowserTab, line: Int, column: Column, text: Str) {
  tab.double_click(cell(line, column))
  tab.type(editor, text)
}

pub fn tick(tab: BrowserTab, line: Int) {
  tab.click(css("tbody tr[aria-rowindex='{line + 1}'] input[type=checkbox]"))
}

pub fn ticked(tab: BrowserTab) -> List<Text> {
  tab.texts(css("tbody tr:has(input:checked) td:nth-child({Column.label.place})"))
}
