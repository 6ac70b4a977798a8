// Continuity and insulation, tested in separate passes.
import test_tabs { BrowserTab, css, open_tab, wait }
import ./helpers {
  alerts, diagnoses, fill, needs_note, not_a_repairer, open_practice, open_three_wires, own_repair,
  pick, record, record_continuity, record_insulation, repair, repair_wires, rows, selected, sign,
  start_correcting_limit, story, tally, verdicts,
}
import ../rules/cable
import ../rules/sheet

with test_tabs

const ana = "Ana Ruiz, Mar 1, 2027, 9:00 AM"
const off_scale = ">999 MΩ to ground, >999 MΩ to other wires"

fn chosen(tab: BrowserTab) -> List<Text> { tab.texts(css(".segmented [aria-pressed=true]")) }

fn due(tab: BrowserTab) -> List<Text> { tab.texts(css(".due, .wire-due")) }

// Types two readings by keyboard, starting in the field that has the focus.
fn key_in(tab: BrowserTab, first: Str, second: Str) {
  tab.type(css("input:focus"), first)
  tab.press("tab")
  tab.type(css("input:focus"), second)
  tab.press("enter")
}

test "one person rings out every wire, and another goes round later with the insulation tester" {
  set_time_limit(120s)
  tab = open_three_wires()
  expect chosen(tab) == ["Both"] and tab.is_visible("To ground")
  expect due(tab) == ["3 due continuity, 3 due insulation", "Still due: continuity and insulation"]
  tab.click("Continuity")
  expect not tab.is_visible("To ground")
  tab.focus("Comes out at")
  for far in ["B1", "B2", "B3"] { key_in(tab, far, "10") }
  for _ in 0..2 {
    expect tally(tab) == "3 part tested" and chosen(tab) == ["Continuity"]
    expect verdicts(tab) == ["Part tested", "Part tested", "Part tested"]
    expect due(tab) == ["0 due continuity, 3 due insulation", "Still due: insulation"]
    tab.click("Certificate")
    expect not tab.is_visible("Sign certificate")
    expect rows(tab, "Results")[0] == "1 A1 → B1 at B1, 10.00 Ω {ana} Missing Part tested"
    tab.click("Test")
    tab.reload()
  }

  wait(2h)
  tab.type("Tested by", "Cy Tran")
  tab.click("Insulation")
  expect not tab.is_visible("Comes out at") and not tab.is_visible("Resistance")
  tab.focus("To ground")
  for _ in 0..3 { key_in(tab, ">999", ">999") }
  expect verdicts(tab) == ["Pass", "Pass", "Pass"] and due(tab).is_empty()
  expect story(tab) == ["3 of 3 wires passed, with 0 failed tests and 0 repairs on record."]
  sign(tab, "Ana Ruiz")
  expect tab.texts(css(".seal")) == ["Certified"]
  cy = "Cy Tran, Mar 1, 2027, 11:00 AM"
  expect rows(tab, "Results")
    == [1, 2, 3].map(n => "{n} A{n} → B{n} at B{n}, 10.00 Ω {ana} {off_scale} {cy} Pass")
}

test "continuity alone finds a swap, whose repair reopens both parts" {
  set_time_limit(120s)
  tab = open_three_wires()
  record_continuity(tab, 1, "B2")
  record_continuity(tab, 2, "B1")
  expect verdicts(tab) == ["Fail", "Fail", "Not tested"]
  expect diagnoses(tab) == ["Wires 1 and 2 are swapped"]
  record_insulation(tab, 1)
  expect alerts(tab).is_empty() and verdicts(tab)[0] == "Fail"

  // B2's pin is 54 pixels down.
  expect (tab.attribute(css(".trace:nth-child(1) .measured"), "d") else "").ends_with("100 54")
  record_insulation(tab, 3)
  repair(tab, "Wires 1 and 2 are swapped")
  expect verdicts(tab) == ["Retest", "Retest", "Part tested"]

  tab.type("Tested by", "Ben Okafor")
  tab.click(not_a_repairer)
  record_continuity(tab, 1, "B1")
  expect alerts(tab).has(own_repair)
  record_insulation(tab, 1)
  expect alerts(tab).has(own_repair)

  tab.type("Tested by", "Ana Ruiz")
  tab.click(not_a_repairer)
  record_continuity(tab, 1, "B1")
  pick(tab, 1)
  expect verdicts(tab)[0] == "Retest"
  expect due(tab) == ["2 due continuity, 2 due insulation", "Still due: insulation"]
  record_insulation(tab, 1)
  expect verdicts(tab) == ["Pass", "Retest", "Part tested"]
  expect story(tab) == [
    "1 of 3 wires passed, with 2 failed tests and 1 repair on record.",
    "Wire 1 failed continuity: wrong terminal",
    "Wire 2 failed continuity: wrong terminal",
    "Wire 1 passed insulation",
    "Repaired wires 1 and 2",
    "Wire 1 passed a retest of continuity",
    "Wire 1 passed a retest of insulation",
  ]
}

test "insulation doesn't end a hold" {
  set_time_limit(120s)
  tab = open_three_wires()
  record(tab, wire: 1)
  record_continuity(tab, 2, "B1")
  expect verdicts(tab) == ["On hold", "Fail", "Not tested"]
  record_insulation(tab, 2)
  expect alerts(tab).is_empty() and verdicts(tab) == ["On hold", "Fail", "Not tested"]
  record_continuity(tab, 2, "B2")
  expect alerts(tab) == [needs_note]
  tab.type("Note", "Probe slipped")
  tab.press("enter")
  expect verdicts(tab) == ["Pass", "Pass", "Not tested"]
}

test "insulation alone finds a leak, and says nothing about where the wire goes" {
  set_time_limit(120s)
  tab = open_three_wires()
  record_insulation(tab, 1, to_ground: "20")
  expect diagnoses(tab) == ["Wire 1 leaks to ground"] and tab.texts(css(".mark")) == ["leak"]
  expect tab.count(css(".measured")) == 0 and tab.count(css(".intended")) == 3
  record_insulation(tab, 2, to_ground: ">20")
  expect alerts(tab) == [cable.Refusal.short_range.message]
  record_insulation(tab, 2, to_wires: "")
  expect alerts(tab) == [sheet.Field.to_wires.hint]
  expect verdicts(tab) == ["Fail", "Not tested", "Not tested"]
  expect due(tab)[0] == "3 due continuity, 2 due insulation"

  record_continuity(tab, 1, "B1")
  expect tab.count(css(".measured")) == 1 and verdicts(tab)[0] == "Fail"
  record_insulation(tab, 1)
  expect alerts(tab) == [needs_note]
  tab.type("Note", "The lead was wet")
  tab.press("enter")
  expect verdicts(tab)[0] == "Pass"
  expect story(tab)[0] == "1 of 3 wires passed, with 1 failed test and 0 repairs on record."
}

test "a repair reopens a held wire that has only its continuity" {
  set_time_limit(120s)
  tab = open_three_wires()
  for wire, far in ["B1", "B1", "B2"] { record_continuity(tab, wire + 1, far) }
  expect verdicts(tab) == ["On hold", "Fail", "Fail"]
  repair_wires(tab, [3], "Ben Okafor")
  expect verdicts(tab) == ["Retest", "Retest", "Retest"]
  tab.click(not_a_repairer)
  record_insulation(tab, 1)
  expect selected(tab) == "Wire 2: Retest" and verdicts(tab)[0] == "Retest"
  pick(tab, 1)
  expect due(tab) == ["3 due continuity, 2 due insulation", "Still due: continuity"]
}

test "readings that were typed for the other part are neither judged nor recorded" {
  set_time_limit(120s)
  tab = open_three_wires()
  for wire in 1..=3 { record(tab, wire: wire) }
  tab.click("Certificate")
  sign(tab, "Ana Ruiz")
  tab.click("Test")
  tab.type("Tested by", "Cy Tran")
  fill(tab, wire: 1, ohms: "11.21", to_ground: "20")
  expect tab.texts(css(".verdict")) == ["These readings fail: resistance high, leaks to ground."]
  tab.click("Continuity")
  expect tab.texts(css(".verdict")) == ["These readings fail: resistance high."]
  tab.click("Record result")
  expect verdicts(tab) == ["Fail", "Pass", "Pass"]
  expect diagnoses(tab) == ["Wire 1 has too much resistance"]

  tab.click("Insulation")
  expect tab.texts(css(".verdict")) == ["Enter both readings to see the verdict."]
  for field in ["To ground", "To other wires"] { tab.type(field, "500") }
  expect tab.texts(css(".verdict"))
    == ["These readings pass, but this wire’s continuity still fails."]
  tab.click("Certificate")
  expect tab.texts(css(".seal")) == ["Not certified"]
  expect rows(tab, "Results")[0]
    == "1 A1 → B1 at B1, 11.21 Ω Cy Tran, Mar 1, 2027, 9:00 AM {off_scale} {ana} Fail"

  start_correcting_limit(tab, "Resistance tolerance", "11")
  tab.click("Save")
  expect tab.texts(css(".limits dd"))[3] == "8.70 to 11.30 Ω" and tally(tab) == "3 passed"
}

test "the form moves on past wires that aren't due a chosen part" {
  set_time_limit(120s)
  tab = open_three_wires()
  record_insulation(tab, 2)
  record_insulation(tab, 1)
  expect selected(tab) == "Wire 3: Not tested" and tab.is_focused("To ground")
  tab.reload()
  expect selected(tab) == "Wire 3: Not tested"
  tab.click("Both")
  record(tab, wire: 3)
  expect selected(tab) == "Wire 1: Part tested" and tab.is_focused("Comes out at")

  tab.click("Continuity")
  tab.click("Nowhere")
  tab.press("enter")
  expect diagnoses(tab) == ["Wire 1 is broken"] and selected(tab) == "Wire 2: Part tested"
}

test "the practice meter reads the chosen part, and the shortcut finishes whatever is due" {
  set_time_limit(120s)
  tab = open_practice()
  pick(tab, 13)
  for part in ["Continuity", "Insulation"] {
    tab.click(part)
    tab.click("Read meter")
    tab.click("Both")
    expect ["Resistance", "To ground"].map(field => tab.value(field))
      == if part == "Continuity" { ["7.56", ""] } else { ["", ">999"] }
    tab.click(part)
    tab.click("Record result")
  }

  expect verdicts(tab)[12..] == ["Part tested", "Part tested"]
  tab.click("Test the rest for me")
  expect tally(tab) == "4 passed, 10 failed" and tab.is_disabled("Test the rest for me")
  tab.click("History")
  expect tab.texts(css(".what b"))[11..] == [
    "Wire 13 passed continuity",
    "Wire 14 passed insulation",
    "Wire 3 failed: wrong terminal",
    "Wire 13 passed insulation",
    "Wire 14 passed continuity",
  ]

  tab.click("Wire 14 passed insulation")
  expect tab.count(css(".lane.is-part_tested")) == 2
  expect tab.count(css(".trace.is-part_tested .measured")) == 1
}

test "a choice is one cable's, and another starts with both parts" {
  tab = open_three_wires()
  tab.click("Insulation")
  expect chosen(open_practice()) == ["Both"] and chosen(tab) == ["Insulation"]
}

test "two tabs that are open on one wire can each record a part of it" {
  set_time_limit(120s)
  tab = open_three_wires()
  other = open_tab(tab.address())
  fill(other, wire: 1)
  record_continuity(tab, 1, "B1")
  record_insulation(other, 1)
  expect tally(tab) == "1 passed, 2 not tested" and tally(other) == tally(tab)
}
