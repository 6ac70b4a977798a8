import test_tabs { css }
import ./helpers { diagnoses, open_new_cable, open_practice, record, tally }
import ./schedule_helpers { add_run }

with test_tabs

test "the practice cable opens part tested, and is still there after a reload" {
  tab = open_practice()
  tab.reload()
  expect tally(tab) == "2 passed, 9 failed, 3 not tested"
  expect diagnoses(tab) == [
    "Wire 1 is on the wrong terminal",
    "Wires 5 and 6 are touching",
    "Wire 7 is broken",
    "Wire 8 has too much resistance",
    "Row C is shifted by one terminal",
  ]
}

test "pointing at a finding dims the other wires" {
  tab = open_practice()
  tab.hover(css("h3", text: "Wires 5 and 6 are touching"))
  expect tab.count(css(".trace.dimmed")) == 12
  tab.hover(css("h1"))
  expect tab.count(css(".trace.dimmed")) == 0
}

test "wires that all disagree with the length lead back to the limits" {
  set_time_limit(120s)
  tab = open_new_cable()
  add_run(tab, 3, "A1", "B1")
  tab.click("Start testing")
  tab.type("Tested by", "Ana Ruiz")
  for far in ["1", "2", "3"] { record(tab, found: far, ohms: "12.1") }
  expect diagnoses(tab) == ["The cable reads like 1,000 m"]
  tab.click("Check")
  expect tab.is_visible("Edit limits")
}
