import json
import test_tabs { BrowserTab, css }
import ../rules/helpers as rule_helpers { by, cable_of, found_at }
import ./helpers {
  alerts, diagnoses, fill, needs_note, not_a_repairer, open_new_cable, open_practice, open_saved,
  open_tested_by, open_three_wires, own_limits, pick, record, record_broken, record_continuity,
  record_insulation, refusals, repair, repairers, selected, sign, start_correcting_limit, story,
  tally, verdicts,
}

with test_tabs

const setup_was_wrong = "The setup was wrong, and the insulation readings were taken at the new voltage. The results stand."

const requirement_changed =
  "The requirement has changed. No insulation result so far can pass again, but continuity stands."

fn results(tab: BrowserTab) -> List<Text> {
  tab.click("Certificate")
  tab.texts(css(".paper .standing"))
}

fn correct(tab: BrowserTab, limit: Str, value: Str) {
  start_correcting_limit(tab, limit, value)
  expect not tab.is_visible(requirement_changed)
  tab.click("Save")
}

test "the limits show the band that the length gives, and change freely before testing" {
  tab = open_new_cable()
  expect tab.texts(css(".limits dd")) == [
    "500 m",
    "12.1 Ω/km",
    "6.05 Ω ± (10% + 0.20 Ω)",
    "5.25 to 6.85 Ω",
    "100 MΩ or more at 500 V",
  ]
  tab.click("Edit limits")
  tab.type("Length", "1000")
  tab.type("Conductor", "7.41")
  tab.type("Resistance tolerance", "5")
  tab.type("Allowance for leads", "0.1")
  tab.type("Least insulation", "20")
  tab.type("Test voltage", "250")
  tab.click("Save")
  expect tab.texts(css(".limits dd")) == [
    "1,000 m",
    "7.41 Ω/km",
    "7.41 Ω ± (5% + 0.10 Ω)",
    "6.94 to 7.88 Ω",
    "20 MΩ or more at 250 V",
  ]
}

test "once testing has begun, new limits need a reason, and the results are judged again" {
  tab = open_practice()
  tab.click("Setup")
  tab.click("Edit limits")
  tab.type("Length", "980")
  tab.click("Save")
  expect alerts(tab).has(needs_note)
  tab.type("Note", "Read the drum again")
  tab.click("Save")
  expect tally(tab) == "1 passed, 10 failed, 3 not tested"
}

test "a repairer can't pass her failed retest by widening the tolerance, but someone else can" {
  set_time_limit(120s)
  tab = open_three_wires()
  record_broken(tab, 1)
  repair(tab, "Wire 1 is broken", by: "Dee Wu")
  tab.click(not_a_repairer)
  record(tab, wire: 1, ohms: "14")
  logged = tab.stored_file("cables/saved")

  start_correcting_limit(tab, "Resistance tolerance", "50", by: "D. Wu")
  tab.click("Save")
  expect tally(tab) == "1 failed, 2 not tested"
  expect logged is not none and tab.stored_file("cables/saved") == logged
  expect alerts(tab).has(own_limits)

  tab.type("Corrected by", "Cy Tran")
  tab.click("Save")
  expect repairers(tab) == ["Dee Wu"] and tab.stored_file("cables/saved") == logged
  tab.click(not_a_repairer)
  tab.click("Save")
  expect tab.texts(css(".limits dd"))[3] == "4.80 to 15.20 Ω"
  expect tally(tab) == "1 passed, 2 not tested"
}

test "once the requirement has changed to a higher voltage, no earlier insulation passes" {
  set_time_limit(240s)
  tab = open_three_wires()
  record(tab, wire: 1)
  record(tab, wire: 2, ohms: "14")
  start_correcting_limit(tab, "Test voltage", "1000")
  tab.click("Save")
  expect tab.texts(css(".limits dd"))[4] == "100 MΩ or more at 500 V"
  expect alerts(tab).has("Choose why the test voltage is going up.")
  tab.click(requirement_changed)
  tab.click("Save")
  expect results(tab) == ["Retest", "Fail", "Not tested"]
  expect tab.texts(css(".what b"))
    == ["Wire 1 passed", "Wire 2 failed: resistance high", "Limits corrected"]
  why =
    "The requirement changed to a higher test voltage, so insulation from before that can’t pass."
  expect tab.is_visible("Retest wire 1. {why}")
  tab.click("Test")
  expect tab.texts(css(".retests")) == ["Retest wire 1 {why}"]
  expect diagnoses(tab) == ["Wire 2 has too much resistance"]

  correct(tab, "Resistance tolerance", "50")
  expect results(tab) == ["Retest", "Retest", "Not tested"]
  correct(tab, "Test voltage", "500")
  tab.reload()
  expect results(tab) == ["Retest", "Retest", "Not tested"]

  tab.click("Test")
  tab.type("Tested by", "Cy Tran")
  for wire in 1..=3 { record(tab, wire: wire) }
  tab.click("Certificate")
  sign(tab, "Ana Ruiz")
  expect tab.texts(css(".seal")) == ["Certified"]
  told = tab.texts(css(".what"))
  expect told[0].starts_with("Wire 1 passed Continuity: at B1, 10.00 Ω")
  expect told[1].starts_with("Wire 2 failed: resistance high Continuity: at B2, 14.00 Ω")
  expect told[2].contains(
    "The requirement has changed to 1000 V, so no earlier insulation result can pass."
  )
}

test "if the readings were taken at the higher voltage, they stand, and the certificate says who said so" {
  set_time_limit(120s)
  tab = open_three_wires()
  for wire in 1..=3 { record(tab, wire: wire) }
  start_correcting_limit(tab, "Test voltage", "1000")
  expect not tab.is_checked(setup_was_wrong) and not tab.is_checked(requirement_changed)
  tab.click(setup_was_wrong)
  tab.click("Save")
  expect tally(tab) == "3 passed"
  for step in ["Certificate", "History"] {
    tab.click(step)
    [line] = tab.texts(css("tr:has(.kind-limits_correction)")) else panic("there's one correction")
    expect line.contains("The setup was wrong, and the insulation readings were taken at 1000 V.")
    expect line.contains("Cy Tran")
  }

  correct(tab, "Test voltage", "250")
  expect tab.texts(css(".limits dd"))[4] == "100 MΩ or more at 250 V" and tally(tab) == "3 passed"
}

test "the form offers each outdated wire afresh, without readings that were typed at the old voltage" {
  set_time_limit(120s)
  tab = open_three_wires()
  record(tab, wire: 1)
  fill(tab, wire: 2)
  start_correcting_limit(tab, "Test voltage", each("1000", "1,000"))
  tab.click(requirement_changed)
  tab.click("Save")
  tab.click("Test")
  expect selected(tab) == "Wire 1: Retest"
  fill(tab, wire: 1)
  expect tab.texts(css(".verdict")) == ["These readings pass."]
  pick(tab, 2)
  expect tab.value("To ground") == ""
}

test "a changed requirement outdates insulation, and leaves continuity standing" {
  set_time_limit(120s)
  tab = open_three_wires()
  record(tab, wire: 1)
  record_continuity(tab, 2, "B2")
  record_insulation(tab, 3)
  start_correcting_limit(tab, "Test voltage", "1000")
  tab.click(requirement_changed)
  tab.click("Save")
  tab.click("Test")
  expect verdicts(tab) == ["Retest", "Part tested", "Retest"]
  expect tab.texts(css(".retests h3")) == ["Retest wires 1 and 3"]
  tab.click("Certificate")
  expect tab.texts(css(".part")).map(cell => Text(cell.cut(' ').0))
    == ["at", "Outdated", "at", "Missing", "Missing", "Outdated"]
  tab.click("Test")
  for wire in 1..=3 { record_insulation(tab, wire) }
  expect verdicts(tab) == ["Pass", "Pass", "Part tested"]
  expect story(tab)[1..] == [
    "Wire 1 passed",
    "Wire 3 passed insulation",
    "Limits corrected",
    "Wire 1 passed a retest of insulation",
    "Wire 3 passed a retest of insulation",
  ]
}

test "a higher voltage in other digits is asked about once it's been sent, and can then be saved" {
  set_time_limit(120s)
  tab = open_tested_by("Ana Ruiz", wires: [1])
  start_correcting_limit(tab, "Test voltage", "１０００")
  tab.click("Save")
  expect refusals(tab) == ["Choose why the test voltage is going up."]
  tab.click(requirement_changed)
  tab.click("Save")
  expect tab.texts(css(".limits dd"))[4] == "100 MΩ or more at 1000 V"
}

test "if another tab begins the testing, what's been typed stays, and becomes a correction" {
  set_time_limit(120s)
  var it = cable_of(3)
  tab = open_saved(it)
  tab.click("Setup")
  tab.click("Edit limits")
  tab.type("Test voltage", "1000")
  expect not tab.is_visible("Corrected by") and not tab.is_visible(setup_was_wrong)
  it.record_test(0, found_at("B1"), by("Di Wu"))
  tab.store_file("cables/saved", json.encode(it).bytes)
  expect tab.value("Test voltage") == "1000" and tab.value("Corrected by") == "Ana Ruiz"
  tab.click(setup_was_wrong)
  tab.type("Note", "Misread")
  tab.click("Save")
  expect story(tab)[1..] == ["Limits corrected"]
}
