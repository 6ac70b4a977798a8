import test_tabs { BrowserTab, css, wait }
import ./helpers { alerts, open_new_cable, record, start_repair, tally, verdicts }
import ./schedule_helpers { add_run, paste_in_dialog, tick, type_in_cell, wires }

with test_tabs

test "runs of wires are added, edited and removed" {
  set_time_limit(120s)
  tab = open_new_cable()
  expect tab.is_disabled("Start testing")
  add_run(tab, 2, "a1", "tb2/7")
  tab.click("Add wires")
  expect wires(tab) == ["1 A1 TB2-7", "2 A2 TB2-8", "3 A3 TB2-9"]

  type_in_cell(tab, 3, :far, "12")
  tab.press("enter")
  type_in_cell(tab, 3, :near, "nonsense")
  tab.press("enter")
  tab.press("escape")
  tick(tab, 2)
  tab.click("Remove 1 wire")
  expect wires(tab) == ["1 A1 TB2-7", "3 A3 TB2-12"]
}

test "a run that makes no sense is refused" {
  tab = open_new_cable()
  add_run(tab, 0, "A1", "B1")
  expect alerts(tab) == ["Add from 1 to 200 wires at a time."]
  add_run(tab, 2, "A", "B1")
  expect alerts(tab) == ["Give the first terminal at each end, such as A1 or TB2-14."]
}

test "two wires on a terminal stop the testing until the schedule says it's shared" {
  set_time_limit(120s)
  tab = open_new_cable()
  add_run(tab, 2, "A1", "B1")
  add_run(tab, 1, "A3", "B1")
  expect tab.is_visible("Wires 1 and 3 are on far terminal B1. Is that intended?")
  expect tab.is_disabled("Start testing")
  tab.click("Test")
  tab.click("Go to the schedule")

  tab.click("Share far terminal B1")
  tab.click("Start testing")
  tab.type("Tested by", "Ana Ruiz")
  for far in ["1", "2", "1"] { record(tab, found: far, ohms: "6") }
  expect tally(tab) == "3 passed"

  tab.click("Setup")
  expect tab.has_text(css("main"), "The schedule is locked")
  expect not tab.is_visible("Add wires") and not tab.is_visible("Stop sharing far terminal B1")
}

test "a pasted schedule is added whole, or not at all" {
  set_time_limit(120s)
  tab = open_new_cable()
  paste_in_dialog(tab, "1a,A1,B1,Red\n1a,A2,oops")
  expect alerts(tab) == ["Line 2 needs a wire, a near terminal and a far terminal."]

  tab.type("Rows", "1a,A1,B1,Red\n1a,A2,B2")
  tab.click("Add these wires")
  expect wires(tab) == ["1a A1 B1 Red", "1a A2 B2"]
  expect alerts(tab) == ["More than one wire is called 1a."] and tab.is_disabled("Start testing")
}

fn left_out(tab: BrowserTab) -> List<Text> { tab.texts(css(".left-out q")) }

test "a row that's left out as a heading is quoted, and still is a minute later" {
  set_time_limit(120s)
  (first, quoted) = each(("Earth, E, E\n", "Earth, E, E"), ("", ""))
  tab = open_new_cable()
  paste_in_dialog(tab, "{first}1, A1, B1\n2, A2, B2")
  wait(1m)
  expect wires(tab) == ["1 A1 B1", "2 A2 B2"] and left_out(tab).join("\n") == quoted
}

test "each quoted row stays until it's dismissed or there's a result, even over a reload" {
  set_time_limit(120s)
  tab = open_new_cable()
  for rows in ["Earth, E, E\n1, A1, B1", "Screen\tS\tS\n2\tA2\tB2", "3, A3, B3"] {
    paste_in_dialog(tab, rows)
  }

  tab.click("History")
  tab.click("Setup")
  tab.reload()
  expect left_out(tab) == ["Earth, E, E", "Screen, S, S"]
  tab.click("Dismiss “Screen, S, S”")
  expect left_out(tab) == ["Earth, E, E"]

  tab.click("Start testing")
  tab.type("Tested by", "Ana Ruiz")
  record(tab, found: "1", ohms: "6")
  tab.click("Setup")
  expect left_out(tab).is_empty()
}

test "a paste that's only a heading is refused, and quoted" {
  tab = open_new_cable()
  paste_in_dialog(tab, "Earth, E, E")
  expect alerts(tab) == ["There are no wires in that. “Earth, E, E” was taken for a heading."]
}

test "sharing a near terminal can be undone, and a repair reopens both of its wires" {
  set_time_limit(120s)
  tab = open_new_cable()
  tab.click("Edit limits")
  tab.type("Conductor", "20")
  tab.click("Save")
  paste_in_dialog(tab, "1, A1, B1\n2, A1, B2\n3, A3, B3")
  tab.click("Share near terminal A1")
  expect tab.is_enabled("Start testing")
  tab.click("Stop sharing near terminal A1")
  expect tab.is_visible("Wires 1 and 2 are on near terminal A1. Is that intended?")
  expect tab.is_disabled("Start testing")

  tab.click("Share near terminal A1")
  tab.click("Start testing")
  tab.type("Tested by", "Ana Ruiz")
  for wire in 1..=3 { record(tab, wire: wire) }
  expect tally(tab) == "3 passed"
  start_repair(tab, [1], "Ben Okafor")
  expect alerts(tab) == [
    "This reopens wires 1 and 2, for someone else to test. That includes the others on the same terminals.",
  ]
  tab.click("Record repair")
  expect verdicts(tab) == ["Retest", "Retest", "Pass"]
}
