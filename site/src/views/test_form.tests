import test_tabs { css }
import ./helpers {
  alerts, correct_name, diagnoses, fill, needs_note, not_a_repairer, open_practice,
  open_three_wires, pick, record, repair_wires, selected, start_correcting_limit, tally, verdicts,
}

with test_tabs

test "testing the other wire turns a misplaced one into a swap, and moves on to the next" {
  tab = open_practice()
  expect selected(tab) == "Wire 3: Not tested"
  expect tab.texts(css(".route")) == ["Feed A3, expect B3"]
  tab.click("Read meter")
  expect tab.value("Comes out at") == "B1"
  expect tab.texts(css(".verdict")) == ["These readings fail: wrong terminal."]

  tab.click("Record result")
  expect diagnoses(tab)[0] == "Wires 1 and 3 are swapped"
  expect tab.is_visible("Wire 3 recorded: failed")
  expect selected(tab) == "Wire 13: Not tested"
  expect tab.is_focused("Comes out at") and tab.value("Comes out at") == ""
}

test "the verdict follows the band for the cable's length" {
  tab = open_practice()
  expect tab.texts(css(".gauge")) == ["6.56 to 8.45 Ω"]
  fill(tab, wire: 13, found: "1", ohms: "8.45")
  expect tab.texts(css(".verdict")) == ["These readings pass."]
  expect (tab.attribute(css(".needle"), "style") else "").contains("75%")
  tab.type("Resistance", "8.46")
  tab.type("To ground", "99")
  expect tab.texts(css(".verdict")) == ["These readings fail: resistance high, leaks to ground."]
}

test "a good wire is put on hold while another is on its terminal" {
  tab = open_practice()
  fill(tab, found: "B3", ohms: "7.5")
  expect tab.is_visible("These readings pass, but another wire is on this terminal too.")
  tab.click("Record result")
  expect tally(tab) == "2 passed, 1 on hold, 9 failed, 2 not tested"
  expect diagnoses(tab).has("B3 has 2 wires on it")
}

test "a broken wire needs no resistance" {
  tab = open_practice()
  fill(tab, found: "3", ohms: "oops")
  tab.click("Nowhere")
  expect tab.is_disabled("Resistance")
  tab.click("Record result")
  expect diagnoses(tab).has("Wire 3 is broken")
}

test "a form that's half filled records nothing, and goes to what's missing" {
  tab = open_practice()
  tab.click("At B3, as scheduled")
  tab.type("Resistance", "7.5")
  tab.click("Record result")
  expect alerts(tab) == [sheet.Field.to_ground.hint] and tab.is_focused("To ground")

  fill(tab, found: "B3", ohms: "7.5")
  tab.type("Tested by", " ")
  tab.click("Record result")
  expect alerts(tab) == ["Say who is testing."]
  expect tally(tab) == "2 passed, 9 failed, 3 not tested"
}

test "each wire keeps its own unrecorded readings" {
  tab = open_practice()
  fill(tab, found: "B3", ohms: "7.5")
  pick(tab, 13)
  expect tab.value("Resistance") == ""
  tab.type("Wire", "Wire 3 · Signal 4 green")
  expect tab.value("Resistance") == "7.5"
}

test "a double click records one result, and not the same for the next wire" {
  tab = open_practice()
  fill(tab, wire: 13, found: "D1", ohms: "7.5")
  tab.double_click("Record result")
  expect tally(tab) == "3 passed, 9 failed, 2 not tested"
}

test "a failed wire only passes without a repair if a note says why" {
  tab = open_practice()
  record(tab, wire: 8, found: "B8", ohms: "7.5")
  expect alerts(tab) == [needs_note]
  tab.type("Note", "The clip was loose")
  tab.press("enter")
  expect tally(tab) == "3 passed, 8 failed, 3 not tested"
}

test "the form goes on down the cable before it returns to a wire that was skipped" {
  tab = open_practice()
  record(tab, wire: 13, found: "D1", ohms: "7.5")
  expect selected(tab) == "Wire 14: Not tested"
  record(tab, found: "D1", ohms: "7.5")
  expect selected(tab) == "Wire 3: Not tested"
}

const needs_higher_range =
  "A > reading that's under the limit shows nothing. A higher range is needed."

test "a meter's short range is refused, or explained as that, and only a real leak is called one" {
  set_time_limit(120s)
  tab = open_three_wires()
  for (to_ground, to_wires) in [(">20", ">999"), (">999", ">99.99")] {
    fill(tab, wire: 1, to_ground: to_ground, to_wires: to_wires)
    expect tab.texts(css(".verdict")) == [needs_higher_range]
    tab.click("Record result")
    expect tally(tab) == "3 not tested" and alerts(tab) == [needs_higher_range]
  }

  record(tab, wire: 1, to_ground: ">100", to_wires: ">100")
  record(tab, wire: 2, to_ground: "20")
  record(tab, wire: 3)
  expect tally(tab) == "2 passed, 1 failed" and diagnoses(tab) == ["Wire 2 leaks to ground"]

  start_correcting_limit(tab, "Least insulation", "2000")
  tab.click("Save")
  tab.click("Test")
  expect tally(tab) == "3 failed"
  expect diagnoses(tab)
    == ["Wires 1, 2 and 3 are out of the meter’s range", "Wire 2 leaks to ground"]

  // A wire that has two marks shows only their icons.
  expect tab.texts(css(".mark")) == ["range", "", "", "range"]
  expect tab.count(css(".finding button")) == 1
}

test "typed readings outlast work on another wire, and corrections of a name and the length" {
  set_time_limit(120s)
  tab = open_three_wires()
  fill(tab, wire: 3, ohms: "10.5")
  record(tab, wire: 1)
  repair_wires(tab, [1], "Ben Okafor")
  correct_name(tab, "Ana Ruiz", "Anna Ruiz")
  start_correcting_limit(tab, "Length", "510")
  tab.click(not_a_repairer)
  tab.click("Save")

  tab.click("Test")
  pick(tab, 3)
  expect ["Comes out at", "Resistance", "To ground", "To other wires"].map(
    field => tab.value(field)
  ) == ["B3", "10.5", ">999", ">999"]
  expect tab.texts(css(".gauge")) == ["8.98 to 11.42 Ω"]
  tab.click("Record result")
  expect verdicts(tab) == ["Retest", "Not tested", "Pass"]
}
