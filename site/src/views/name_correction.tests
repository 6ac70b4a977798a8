import test_tabs { BrowserTab, css, open_tab, wait }
import ./helpers {
  alerts, correct_name, not_a_repairer, open_practice, open_tested_by, open_three_wires, own_limits,
  own_repair, pick, record, record_broken, record_continuity, record_insulation, refusals,
  repair_wires, repairers, rows, sign, start_correcting_limit, story, tally, verdicts,
}

with test_tabs

const nine = "Mar 1, 2027, 9:00 AM"
const all_pass: List<Text> = ["Pass", "Pass", "Pass"]

fn offered(tab: BrowserTab) -> List<Text> {
  tab.click("History")
  tab.click("Correct a name")
  spellings = tab.texts(css(".spellings label"))
  tab.click("Cancel")
  spellings
}

// Returns the name on each wire's continuity and then its insulation, on the certificate.
fn testers(tab: BrowserTab) -> List<Text> {
  tab.click("Certificate")
  tab.texts(css(".part small")).map(text => Text(text.cut(',').0))
}

// Returns the name on each entry that's listed at this step.
fn authors(tab: BrowserTab, step: Str) -> List<Text> {
  tab.click(step)
  tab.texts(css(".by")).map(text => Text(text.cut_text(" Mar ").0))
}

fn listed(tab: BrowserTab) -> List<Text> {
  tab.click("Certificate")
  rows(tab, "Faults, repairs and retests")
}

test "one correction puts a tester's name right on every result, and is all that's listed" {
  set_time_limit(120s)
  tab = open_tested_by("Ana Riuz")
  wait(2h)
  correct_name(tab, "Ana Riuz", "Ana Ruiz", by: "Ana Ruiz")
  for _ in 0..2 {
    tab.click("Test")
    expect verdicts(tab) == all_pass and tab.value("Tested by") == "Ana Ruiz"
    expect tab.texts(css(".last"))[0].starts_with("Last, by Ana Ruiz ·")
    expect story(tab)
      == ["3 of 3 wires passed, with 0 failed tests and 0 repairs on record.", "Name corrected"]
    expect tab.texts(css(".part small")) == List.filled(6, "Ana Ruiz, {nine}")
    expect listed(tab)
      == ["Name corrected From “Ana Riuz” to “Ana Ruiz”. Typo Ana Ruiz Mar 1, 2027, 11:00 AM"]
    tab.reload()
  }

  sign(tab, "Ana Ruiz")
  expect tab.texts(css(".seal")) == ["Certified"]
}

test "spellings are corrected one at a time, into one that's in the log already" {
  set_time_limit(120s)
  tab = open_three_wires()
  for place, name in ["Ana Riuz", "ana ruiz", "Ana Ruiz"] {
    tab.type("Tested by", name)
    record_continuity(tab, place + 1, "B{place + 1}")
  }

  tab.type("Tested by", "Cy Tran")
  for wire in 1..=3 { record_insulation(tab, wire) }
  expect offered(tab) == ["Ana Riuz", "ana ruiz", "Ana Ruiz", "Cy Tran"]
  correct_name(tab, "Ana Riuz", "Ana Ruiz")
  expect offered(tab) == ["ana ruiz", "Ana Ruiz", "Cy Tran"]
  expect testers(tab) == ["Ana Ruiz", "Cy Tran", "ana ruiz", "Cy Tran", "Ana Ruiz", "Cy Tran"]
  correct_name(tab, "ana ruiz", "Ana Ruiz")
  expect offered(tab) == ["Ana Ruiz", "Cy Tran"]
  expect testers(tab) == ["Ana Ruiz", "Cy Tran", "Ana Ruiz", "Cy Tran", "Ana Ruiz", "Cy Tran"]
  tab.click("Test")
  expect tab.value("Tested by") == "Cy Tran"
}

test "a repair shows its corrected name, and keeps its note" {
  set_time_limit(120s)
  tab = open_tested_by("Ana Ruiz", wires: [1, 3])
  record_broken(tab, 2)
  tab.click("Repair: Wire 2 is broken")
  tab.type("Repaired by", "Ben Okafro")
  tab.type("What was done", "Ben Okafro remade the joint")
  tab.click("Record repair")
  tab.click(not_a_repairer)
  record(tab, wire: 2)
  correct_name(tab, "Ben Okafro", "Ben Okafor")
  repair = "Repaired wire 2 Wire 2 is broken. Reopened wire 2. Ben Okafro remade the joint Ben Okafor {nine}"
  expect rows(tab, "History")[3] == repair and verdicts(tab) == all_pass
  expect listed(tab)[1] == repair and repairers(tab) == ["Ben Okafor"]
  expect story(tab)[0] == "3 of 3 wires passed, with 1 failed test and 1 repair on record."
  sign(tab, "Ana Ruiz", confirms: true)
  expect tab.texts(css(".seal")) == ["Certified"]
}

test "correcting the signer's name takes the signature off, and lists it under the right one" {
  set_time_limit(120s)
  tab = open_tested_by("Ana Ruiz")
  tab.click("Certificate")
  sign(tab, "Cy Tarn")
  correct_name(tab, "Cy Tarn", "Cy Tran", by: "Ana Ruiz")
  expect listed(tab) == [
    "Signed, and later reopened Cy Tran {nine}",
    "Name corrected From “Cy Tarn” to “Cy Tran”. Typo Ana Ruiz {nine}",
  ]
  expect tab.texts(css(".seal")) == ["Unsigned"]
  sign(tab, "Cy Tran")
  expect tab.texts(css(".seal")) == ["Certified"]
}

test "a correction needs a name in the log, a new spelling, who is making it and why" {
  set_time_limit(120s)
  tab = open_tested_by("Ana Riuz", wires: [])
  tab.click("History")
  expect tab.is_disabled("Correct a name") and tab.is_visible("There’s no name to correct yet.")
  tab.click("Test")
  record(tab, wire: 1)
  no_spelling = "Type the right spelling, with a letter or a digit in it."
  for (right, by, why, refusal) in [
    (" ", "Cy Tran", "Typo", no_spelling),
    ("...", "Cy Tran", "Typo", no_spelling),
    ("Ana Riuz", "Cy Tran", "Typo", "That's the same spelling. Type the right one."),
    ("Ana Ruiz", "", "Typo", "Say who is correcting it."),
    ("Ana Ruiz", "Cy Tran", " ", "Say why the name is being corrected."),
  ] {
    correct_name(tab, "Ana Riuz", right, by: by, why: why)
    expect refusals(tab) == [refusal]
    tab.click("Cancel")
  }

  expect authors(tab, "History") == ["Ana Riuz"]
  tab.click("Test")
  expect tab.value("Tested by") == "Ana Riuz"
}

test "a correction can be corrected, and neither reaches a later entry" {
  set_time_limit(120s)
  tab = open_tested_by("Ana Riuz", wires: [1])
  correct_name(tab, "Ana Riuz", "Ana Ruis")
  correct_name(tab, "Ana Ruis", "Ana Ruiz")
  tab.click("Test")
  tab.type("Tested by", "Ana Riuz")
  record(tab, wire: 2)
  expect testers(tab) == ["Ana Ruiz", "Ana Ruiz", "Ana Riuz", "Ana Riuz"]
  expect listed(tab) == [
    "Name corrected From “Ana Riuz” to “Ana Ruis”. Typo Cy Tran {nine}",
    "Name corrected From “Ana Ruis” to “Ana Ruiz”. Typo Cy Tran {nine}",
  ]
}

test "the old spelling is no longer suggested, even if it's one of the practice crew's" {
  set_time_limit(120s)
  tab = open_practice()
  expect offered(tab) == ["Ana Ruiz"]
  correct_name(tab, "Ana Ruiz", "Anna Ruiz")
  tab.click("Test")
  tab.type("Tested by", "a")
  expect tab.texts(css("[role=option]")) == ["Ben Okafor", "Anna Ruiz", "Cy Tran"]
}

test "the page says why a repair can't be put under the name of whoever retested it" {
  set_time_limit(120s)
  tab = open_tested_by("Ben Okafor", wires: [])
  repair_wires(tab, [1], "Ben Okafro")
  tab.click(not_a_repairer)
  record(tab, wire: 1)
  correct_name(tab, "Ben Okafor", "Ben Okafro")
  expect refusals(tab) == [
    "That would show a repairer testing their own repair, or signing or correcting the limits after it. Nobody may do that, so this name can't be corrected to that one.",
  ]
  tab.click("Cancel")
  expect authors(tab, "History") == ["Ben Okafro", "Ben Okafor"]
  tab.click("Test")
  expect tab.value("Tested by") == "Ben Okafor"
}

test "once a repair's name is corrected, testers confirm again, and both spellings are barred" {
  set_time_limit(120s)
  tab = open_three_wires()
  repair_wires(tab, [1], "Ben Okafro")
  tab.click(not_a_repairer)
  correct_name(tab, "Ben Okafro", "Ben Okafor")
  tab.click("Test")
  expect repairers(tab) == ["Ben Okafor"] and not tab.is_checked(not_a_repairer)
  for (name, why) in [
    ("Ben Okafor", "Two people with such close"),
    ("Ben Okafro", "That goes for"),
  ] {
    tab.type("Tested by", name)
    tab.click(not_a_repairer)
    record(tab, wire: 1)
    expect alerts(tab)[0]
      .starts_with("Ben Okafor repaired this wire, so someone else has to test it. {why}")
    expect tally(tab) == "1 to retest, 2 not tested"
  }
}

test "of two tabs that are correcting one spelling, the second is told that it has gone" {
  set_time_limit(120s)
  tab = open_tested_by("Ana Riuz", wires: [1])
  other = open_tab(tab.address())
  correct_name(other, "Ana Riuz", "Ana Ruis", why: "")
  correct_name(tab, "Ana Riuz", "Ana Ruiz")
  other.type("Reason", "Typo")
  other.click("Record correction")
  expect refusals(other) == ["No entry is under that spelling any more."]
  other.click("Cancel")
  expect authors(other, "History") == ["Ana Ruiz", "Cy Tran"]
  other.click("Test")
  expect other.value("Tested by") == "Ana Ruiz"
}

test "no name is picked in advance when there are several" {
  set_time_limit(120s)
  tab = open_tested_by("Ana Riuz", wires: [1])
  tab.type("Tested by", "Cy Tran")
  record(tab, wire: 2)
  tab.click("History")
  tab.click("Correct a name")
  tab.click("Record correction")
  expect refusals(tab) == ["Choose the name to correct."]
}

fn confirm_as(tab: BrowserTab, name: Str) {
  tab.click("Test")
  pick(tab, 2)
  tab.type("Tested by", name)
  tab.click(not_a_repairer)
}

test "a repair under one of two linked spellings bars the other, before or after the correction" {
  set_time_limit(240s)
  (repairer, other) = each(("Ben Okafor", "Ben Okafro"), ("Ben Okafro", "Ben Okafor"))
  is_repaired_first = each(false, true)
  tab = open_tested_by("Ben Okafro", wires: [1])
  tab.type("Tested by", "Ana Ruiz")
  record_broken(tab, 2)
  record(tab, wire: 3)
  if is_repaired_first { repair_wires(tab, [2], repairer) }
  correct_name(tab, "Ben Okafro", "Ben Okafor")
  tab.click("Test")
  if not is_repaired_first { repair_wires(tab, [2], repairer) }

  confirm_as(tab, other)
  record(tab, wire: 2)
  expect refusals(tab) == [own_repair] and verdicts(tab) == ["Pass", "Retest", "Pass"]
  expect alerts(tab)[0].contains("repaired this wire, so someone else has to test it.")
  record(tab, wire: 3)
  expect refusals(tab).is_empty()
  start_correcting_limit(tab, "Length", "510", by: other)
  tab.click(not_a_repairer)
  tab.click("Save")
  expect refusals(tab) == [own_limits]
  tab.click("Cancel")

  confirm_as(tab, "Ana Ruiz")
  record(tab, wire: 2)
  expect testers(tab) == ["Ben Okafor", "Ben Okafor", "Ana Ruiz", "Ana Ruiz", other, other]
  sign(tab, other, confirms: true)
  expect refusals(tab) == [own_repair] and tab.texts(css(".seal")) == ["Unsigned"]
  sign(tab, "Ana Ruiz", confirms: true)
  expect tab.texts(css(".seal")) == ["Certified"]
}

// "Ben Okafro" has been corrected to "Ben Okafor", and "Ben Okefor" has repaired wire 2.
fn open_with_three_spellings() -> BrowserTab {
  tab = open_tested_by("Ben Okafro", wires: [1])
  correct_name(tab, "Ben Okafro", "Ben Okafor")
  tab.click("Test")
  repair_wires(tab, [2], "Ben Okefor")
  tab
}

test "a correction is refused if it would link a repair to its retest through a third spelling" {
  set_time_limit(120s)
  tab = open_with_three_spellings()
  confirm_as(tab, "Ben Okafro")
  record(tab, wire: 2)
  expect verdicts(tab) == ["Pass", "Pass", "Not tested"]
  correct_name(tab, "Ben Okefor", "Ben Okafor")
  expect refusals(tab).size == 1 and refusals(tab)[0].starts_with("That would show a repairer")
  tab.click("Cancel")
  expect authors(tab, "History") == ["Ben Okafor", "Cy Tran", "Ben Okefor", "Ben Okafro"]
}

test "if that correction comes first, it's the retest that's refused" {
  set_time_limit(120s)
  tab = open_with_three_spellings()
  correct_name(tab, "Ben Okefor", "Ben Okafor")
  expect authors(tab, "History") == ["Ben Okafor", "Cy Tran", "Ben Okafor", "Cy Tran"]
  confirm_as(tab, "Ben Okafro")
  record(tab, wire: 2)
  expect refusals(tab) == [own_repair] and verdicts(tab) == ["Pass", "Retest", "Not tested"]
}

test "a short spelling stays with its person, and doesn't bar others who share it" {
  set_time_limit(120s)
  tab = open_tested_by("Ben", wires: [1])
  correct_name(tab, "Ben", "Ben Okafor")
  tab.click("Test")
  repair_wires(tab, [2], "Ben Smith")
  confirm_as(tab, "Ben Okafor")
  record(tab, wire: 2)
  expect alerts(tab) == [
    "Ben Smith repaired this wire, so someone else has to test it. That goes for any spelling that a correction has linked to theirs, too.",
    own_repair,
  ]
  expect verdicts(tab) == ["Pass", "Retest", "Not tested"]
  confirm_as(tab, "Ben Jones")
  record(tab, wire: 2)
  expect verdicts(tab) == ["Pass", "Pass", "Not tested"]
}
