import test_tabs { css, open_tab }
import ./helpers {
  alerts, needs_note, not_a_repairer, open_new_cable, open_practice, open_three_wires, own_limits,
  record, record_broken, repair, repairers, start_correcting_limit, tally,
}

with test_tabs

test "the limits show the band that the length gives, and change freely before testing" {
  tab = open_new_cable()
  expect tab.texts(css(".limits dd")) == [
    "500 m",
    "12.1 Ω/km",
    "6.05 Ω ± (10% + 0.20 Ω)",
    "5.25 to 6.85 Ω",
    "100 MΩ or more at 500 V",
  ]
  tab.click("Edit limits")
  tab.type("Length", "1000")
  tab.type("Conductor", "7.41")
  tab.type("Resistance tolerance", "5")
  tab.type("Allowance for leads", "0.1")
  tab.type("Least insulation", "20")
  tab.type("Test voltage", "250")
  tab.click("Save")
  expect tab.texts(css(".limits dd")) == [
    "1,000 m",
    "7.41 Ω/km",
    "7.41 Ω ± (5% + 0.10 Ω)",
    "6.94 to 7.88 Ω",
    "20 MΩ or more at 250 V",
  ]
}

test "once testing has begun, new limits need a reason, and the results are judged again" {
  tab = open_practice()
  tab.click("Setup")
  tab.click("Edit limits")
  tab.type("Length", "980")
  tab.click("Save")
  expect alerts(tab).has(needs_note)
  tab.type("Note", "Read the drum again")
  tab.click("Save")
  expect tally(tab) == "1 passed, 10 failed, 3 not tested"
}

test "a repairer can't pass her failed retest by widening the tolerance, but someone else can" {
  set_time_limit(120s)
  tab = open_three_wires()
  record_broken(tab, 1)
  repair(tab, "Wire 1 is broken", by: "Dee Wu")
  tab.click(not_a_repairer)
  record(tab, wire: 1, ohms: "14")
  logged = tab.stored_file("cables/saved")

  start_correcting_limit(tab, "Resistance tolerance", "50", by: "D. Wu")
  tab.click("Save")
  expect tally(tab) == "1 failed, 2 not tested"
  expect logged is not none and tab.stored_file("cables/saved") == logged
  expect alerts(tab).has(own_limits)

  tab.type("Corrected by", "Cy Tran")
  tab.click("Save")
  expect repairers(tab) == ["Dee Wu"] and tab.stored_file("cables/saved") == logged
  tab.click(not_a_repairer)
  tab.click("Save")
  expect tab.texts(css(".limits dd"))[3] == "4.80 to 15.20 Ω"
  expect tally(tab) == "1 passed, 2 not tested"
}

test "the details can be corrected" {
  tab = open_new_cable()
  tab.click("Edit details")
  tab.type("Far end", "Case 9")
  tab.click("Save")
  expect tab.texts(css(".facts:not(.limits) dd")) == ["SC-204", "—", "—", "Case 9", "—"]
}

test "saving the details doesn't undo what another tab changed meanwhile" {
  set_time_limit(120s)
  tab = open_new_cable()
  other = open_tab(tab.address())
  tab.click("Edit details")
  tab.type("Far end", "Case 9")
  other.click("Edit details")
  other.type("Project", "Millbrook")
  other.click("Save")
  tab.click("Save")
  expect other.texts(css(".facts:not(.limits) dd")) == ["SC-204", "Millbrook", "—", "Case 9", "—"]
}
