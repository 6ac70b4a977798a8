// What a bare number means in "Comes out at".
import test_tabs { BrowserTab, css }
import ../rules/helpers as rule_helpers { cable_to }
import ./helpers {
  alerts, diagnoses, not_a_repairer, open_saved, open_three_wires, pick, record, repair_wires, sign,
  story, verdicts,
}

with test_tabs

// Wires 1 and 2 have passed, at terminals with no row.
fn open_with_e1_left() -> BrowserTab {
  tab = open_saved(cable_to("1 2 E1"))
  for wire in 1..=2 { record(tab, wire: wire, found: "{wire}") }
  tab
}

test "a wire that's found on a terminal with no row fails there, and holds that terminal's wire" {
  set_time_limit(120s)
  tab = open_with_e1_left()
  record(tab, wire: 3, found: "1")
  expect verdicts(tab) == ["On hold", "Pass", "Fail"]
  pick(tab, 3)
  expect tab.has_text(css(".last"), "at 1, 10.00 Ω")

  repair_wires(tab, [3], "Ben Okafor")
  expect verdicts(tab) == ["Retest", "Pass", "Retest"]
  tab.click(not_a_repairer)
  record(tab, wire: 1, found: "1")
  record(tab, wire: 3, found: "E1")
  expect story(tab)[0] == "3 of 3 wires passed, with 1 failed test and 1 repair on record."
  sign(tab, "Ana Ruiz", confirms: true)
  expect tab.texts(css(".seal")) == ["Certified"]
}

test "it's the terminal with no row even beside another terminal" {
  set_time_limit(120s)
  tab = open_with_e1_left()
  record(tab, wire: 3, found: "E1, 1")
  expect verdicts(tab) == ["On hold", "Pass", "Fail"]
  expect diagnoses(tab) == ["Wires 1 and 3 are touching"]
}

test "where every far terminal has a row, it's on the wire's own, unless that's in doubt" {
  set_time_limit(120s)
  tab = open_three_wires()
  record(tab, wire: 3, found: "C5, 6")
  expect alerts(tab)[0].starts_with("Give each terminal that it comes out at")
  expect verdicts(tab)[2] == "Not tested"
  record(tab, wire: 3, found: "3")
  pick(tab, 3)
  expect verdicts(tab)[2] == "Pass" and tab.has_text(css(".last"), "at B3, 10.00 Ω")
}
