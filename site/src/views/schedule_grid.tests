// Pastes, ticks and unfinished edits in the schedule's grid.
import json
import test_tabs { BrowserTab, css, open_tab }
import ../rules/helpers as rule_helpers { cable_of, cable_to }
import ../rules/schedule { Schedule }
import ./helpers { open_saved }
import ./schedule_helpers { Column, cell, editor, paste_in_grid, tick, ticked, type_in_cell, wires }

with test_tabs

// Wire N goes from AN to BN.
fn open_grid(count: Size) -> BrowserTab {
  tab = open_saved(cable_of(count))
  tab.click("Setup")
  tab
}

fn as_first_set_up(count: Size) -> List<Text> {
  List.filled_by(count, wire => "{wire + 1} A{wire + 1} B{wire + 1}")
}

const joined_lines = "Nothing was pasted, since quotes would join two of its lines. Write out any ditto marks, and keep each cell to one line."

test "rows with ditto marks are refused, whether or not they'd fit" {
  set_time_limit(120s)
  lines = ["1\tA1\tC1\tLamp", "2\tA2\tC2\t\"", "3\tA3\tC3\t\"", "4\tA4\tC4\tBell"]
  tab = open_grid(3)
  paste_in_grid(tab, :label, lines[..each(4, 3)].join("\n"))
  expect wires(tab) == as_first_set_up(3)
  expect tab.is_visible(joined_lines)

  paste_in_grid(tab, :label, lines[..3].join("\n").replace("\"", "Lamp"))
  expect wires(tab) == ["1 A1 C1 Lamp", "2 A2 C2 Lamp", "3 A3 C3 Lamp"]
}

test "circuits with ditto marks or a cell of two lines are refused, and inch marks are kept" {
  set_time_limit(120s)
  tab = open_grid(4)
  paste_in_grid(tab, :circuit, each("Lamp\n\"\n\"\nBell", "Lamp\r\n\"Red\nlamp\"\r\nBell\r\n"))
  expect wires(tab) == as_first_set_up(4)
  expect tab.is_visible(joined_lines)

  paste_in_grid(tab, :circuit, "Lamp\n8\" lens\n12\" lens\nBell")
  expect wires(tab) == ["1 A1 B1 Lamp", "2 A2 B2 8\" lens", "3 A3 B3 12\" lens", "4 A4 B4 Bell"]
}

// A circuit has its wire's number in it, so that one which lands on another wire is seen.
table Circuit | before: Str | after: Str {
  plain       | "Lamp "     | ""
  inches      | "Lens "     | "\""
  opens       | "\"Lamp "   | ""
  quoted      | "\"Lamp "   | "\""
  ditto       | "\""        | ""
}

fn Circuit.typed(self, number: Int) -> Text {
  if self == :ditto { @before } else { "{@before}{number}{@after}" }
}

fn unquoted(lines: [Text]) -> List<Text> {
  lines.map(line => Text(line.replace("\"", "").replace("\t", " ").trim()))
}

fn try_pasting(tab: BrowserTab, circuits: [Circuit], column: Column, line_end: Str) {
  before = wires(tab)
  typed = List.filled_by(3, wire => circuits[wire].typed(wire + 1))
  whole = List.filled_by(3, wire => "{wire + 1}\tA{wire + 1}\tB{wire + 1}\t{typed[wire]}")
  paste_in_grid(tab, column, (if column == :label { whole } else { typed }).join(line_end))
  if tab.is_visible(joined_lines) {
    expect wires(tab) == before
    expect circuits[..2].any(circuit => circuit is :opens | :ditto)
    tab.click("Dismiss")
  } else {
    expect unquoted(wires(tab)) == unquoted(whole)
  }
}

test "whatever quotes it has, each pasted line reaches its own wire, or the paste is refused" {
  set_time_limit(240s)
  (column, line_end) = each((Column.label, "\r\n"), (Column.circuit, "\n"))
  first = each(Circuit.all)
  tab = open_grid(3)
  for second in Circuit.all {
    for third in Circuit.all { try_pasting(tab, [first, second, third], column, line_end) }
  }
}

test "a paste into a cell that's being edited is only typing" {
  set_time_limit(120s)
  tab = open_grid(3)
  tab.double_click(cell(1, :circuit))
  tab.paste(editor, "\"Red\nlamp\"")
  tab.press("enter")
  expect wires(tab) == ["1 A1 B1 \"Red lamp\"", "2 A2 B2", "3 A3 B3"]
}

test "removing a wire drops an unfinished edit, whether it's that wire's or another's" {
  set_time_limit(120s)
  removed = each(2, 1)
  tab = open_grid(4)
  tick(tab, removed)
  type_in_cell(tab, 2, :far, "C")
  tab.click("Remove 1 wire")
  expect tab.count(editor) == 0 and ticked(tab).is_empty()
  expect wires(tab) == as_first_set_up(4).filter(wire => not wire.starts_with("{removed}"))
}

test "a tick is dropped when another tab removes a wire" {
  set_time_limit(120s)
  tab = open_grid(4)
  other = open_tab(tab.address())
  tick(tab, 3)
  expect ticked(tab) == ["3"]
  tick(other, 1)
  other.click("Remove 1 wire")
  expect wires(tab) == as_first_set_up(4)[1..]
  expect ticked(tab).is_empty() and not tab.is_visible("Remove 1 wire")
}

test "a tick outlasts an edit of its wire, and wires that are added" {
  set_time_limit(120s)
  tab = open_grid(3)
  tick(tab, 2)
  tab.click("Add wires")
  type_in_cell(tab, 2, :far, "C9")
  tab.click("Remove 1 wire")
  expect wires(tab) == ["1 A1 B1", "3 A3 B3", "4 A4 B4"]
}

test "a tick is dropped when another tab changes a wire, even back to this tab's own edit" {
  set_time_limit(120s)
  tab = open_grid(3)
  other = open_tab(tab.address())
  type_in_cell(tab, 1, :far, "C8")
  tab.press("enter")
  for far in ["C9", "C8"] {
    tick(tab, 2)
    expect ticked(tab) == ["2"]
    type_in_cell(other, 1, :far, far)
    other.press("enter")
    expect wires(tab)[0] == "1 A1 {far}" and ticked(tab).is_empty()
  }
}

// Another tab leaves the schedule with these of five wires, in this order.
fn leave_only(tab: BrowserTab, numbers: [Int]) {
  var it = cable_to("B1 B2 B3 B4 B5")
  it.set_schedule(Schedule { wires: numbers.map(number => it.schedule.wires[number - 1]) })
  tab.store_file("cables/saved", json.encode(it).bytes)
}

// The page may keep an edit or a tick, or drop it, so this finishes whichever are left.
test "however the wires change meanwhile, an edit or a tick reaches no wire but its own" {
  set_time_limit(120s)
  (edited, removed, text) = each((1, 2, "C"), (3, 2, "C9"), (2, 2, "C"), (4, 4, "C9"))
  left: List<Int> = each([1, 2, 3, 4], [2, 3, 4], [1, 3, 4], [1, 2, 3], [2, 3, 4, 5], [2, 1, 4, 3])
  tab = open_grid(4)
  tick(tab, removed)
  type_in_cell(tab, edited, :far, text)
  leave_only(tab, left)
  if tab.is_visible("Remove 1 wire") { tab.click("Remove 1 wire") }
  if tab.count(editor) > 0 {
    tab.type(editor, "C9")
    tab.press("enter")
  }

  as_set_up = as_first_set_up(5)
  shown = wires(tab)
    .map(wire => if wire == "{edited} A{edited} C9" { as_set_up[edited - 1] } else { wire })
  expect [left, left.filter(number => number != removed)].any(
    numbers => shown == numbers.map(number => as_set_up[number - 1])
  )
}
