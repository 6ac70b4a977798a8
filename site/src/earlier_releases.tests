// What earlier releases saved, all of which must still open, oldest first. The files in
// rules/golden are just as those releases wrote them, so never write them again.
import json
import test_tabs { BrowserTab, css, open_tab }
import ./rules/cable { Cable, Refusal }
import ./rules/helpers as rule_helpers {
  by, cable_to, found_at, linked_by, mend, mended_by, respell, sign_as,
}
import ./rules/history
import ./views/helpers {
  correct_name, download_file, open_file, record_insulation, rows, tally, verdicts,
}

// The first release wrote this. Its repair reopens one wire that it met and one that it freed,
// and it was verified and signed for by a name that would now be too like the repairer's.
const first_release: [u8] = embed "rules/golden/first_release.cable.json"

test "a certificate that the first release saved still loads" {
  it = json.decode<Cable>(first_release)
  expect it.entries.size == 10 and it.signer() == by("Josefa Ruiz")
}

test "a repair loads whether it went by where its wire was last seen, or by its current result" {
  var it = cable_to("B1 B2")
  for far in ["B2", ""] { it.record_test(0, found_at(far), by("Ana")) }
  it.record_repair([0], by("Ben"), "Terminated it again")
  saved = json.encode(it)
  expect json.decode<Cable>(saved).survey().standings() == [:reopened, :reopened]
  older = saved.replace(`"reopened":[0,1]`, `"reopened":[0]`)
  expect json.decode<Cable>(older).survey().standings() == [:reopened, :untested]
}

test "a short range that an earlier release recorded still fails, but isn't told as a leak" {
  var it = cable_to("B1")
  it.record_test(0, found_at("B1", to_ground: 20), by("Ana"))
  saved = json.encode(it).replace(`20.00,"is_off_scale":false`, `20.00,"is_off_scale":true`)
  expect history.lines(json.decode<Cable>(saved)).map(line => "{line.title} | {line.detail}") == [
    "Wire 1 failed: out of the meter’s range | Continuity: at B1, 10.00 Ω. Insulation: >20 MΩ to ground, 800 MΩ to other wires.",
  ]
}

// An earlier release wrote this. Dee Wu widened the tolerance to pass her own repair, and the test
// voltage then went from 500 to 1,000 V with no word of why.
const corrected_by_repairer: [u8] = embed "rules/golden/corrected_by_repairer.cable.json"

test "a certificate whose corrections could no longer be entered still opens as certified"
    with test_tabs {
  set_time_limit(120s)
  tab = open_tab("/")
  open_file(tab, corrected_by_repairer.utf8_lossy())
  tab.click("Certificate")
  expect tally(tab) == "3 passed" and tab.texts(css(".seal")) == ["Certified"]
  expect tab.texts(css(".limits dd"))[3..] == ["4.80 to 15.20 Ω", "100 MΩ or more at 1000 V"]
}

// The last release that took all four readings at once wrote these, each after three good results.
const signed_in_one_pass: [u8] = embed "rules/golden/signed_in_one_pass.cable.json"
const raised_after_one_pass: [u8] = embed "rules/golden/raised_after_one_pass.cable.json"

test "cables from before there were two passes open with the verdicts that they had"
    with test_tabs {
  set_time_limit(120s)
  tab = open_tab("/")
  open_file(tab, signed_in_one_pass.utf8_lossy())
  tab.click("Certificate")
  expect tally(tab) == "3 passed" and tab.texts(css(".seal")) == ["Certified"]
  expect download_file(tab).bytes == signed_in_one_pass

  open_file(tab, raised_after_one_pass.utf8_lossy())
  expect tally(tab) == "3 to retest"
}

fn shown_in(tab: BrowserTab) -> List<Text> {
  tab.click("Certificate")
  results = rows(tab, "Results")
  tab.click("History")
  results + rows(tab, "History")
}

test "an older cable needs only its insulation again, and then goes to another browser whole"
    with test_tabs {
  set_time_limit(120s)
  tab = open_tab("/")
  open_file(tab, raised_after_one_pass.utf8_lossy())
  tab.type("Tested by", "Cy Tran")
  record_insulation(tab, 1)
  expect verdicts(tab) == ["Pass", "Retest", "Retest"]

  phone = open_tab("/", browser: "phone")
  open_file(phone, download_file(tab))
  expect verdicts(phone) == ["Pass", "Retest", "Retest"]
  expect shown_in(phone) == shown_in(tab) and shown_in(phone).size == 8
}

// The last release that couldn't correct a name wrote this, after three good results by "Ana Riuz".
const misspelled: [u8] = embed "rules/golden/misspelled.cable.json"

test "a cable from before names could be corrected opens, and is saved as it was" with test_tabs {
  set_time_limit(120s)
  tab = open_tab("/")
  open_file(tab, misspelled.utf8_lossy())
  expect tally(tab) == "3 passed" and download_file(tab).bytes == misspelled
}

test "a corrected name goes to another browser, and reaches the name in its test form"
    with test_tabs {
  set_time_limit(120s)
  (tab, phone) = (open_tab("/"), open_tab("/", browser: "phone"))
  open_file(tab, misspelled.utf8_lossy())
  open_file(phone, misspelled.utf8_lossy())
  phone.type("Tested by", "Ana Riuz ")
  correct_name(tab, "Ana Riuz", "Ana Ruiz")
  open_file(phone, download_file(tab))
  expect phone.is_visible("The cable has been brought up to date.")
  expect phone.value("Tested by") == "Ana Ruiz" and verdicts(phone) == ["Pass", "Pass", "Pass"]
  shown = shown_in(phone)
  expect shown == shown_in(tab) and shown.size == 7
  expect shown[..6].all(row => row.contains("Ana Ruiz") and not row.contains("Ana Riuz"))
  phone.click("Your cables")
  expect rows(phone, "Your cables") == ["SC-1 3 of 3 passed"]
}

// The last release that didn't link spellings wrote this. "Ben Okafro" was corrected to "Ben
// Okafor", and then retested Ben Okafor's repair and signed.
const linked_spellings: [u8] = embed "rules/golden/linked_spellings.cable.json"

test "a cable from before spellings were linked still opens as certified" with test_tabs {
  set_time_limit(120s)
  tab = open_tab("/")
  open_file(tab, linked_spellings.utf8_lossy())
  tab.click("Certificate")
  expect tally(tab) == "3 passed" and tab.texts(css(".seal")) == ["Certified"]
  expect download_file(tab).bytes == linked_spellings
}

test "an older record's check under a linked spelling stands, but can't be made again" {
  var it = json.decode<Cable>(linked_spellings)
  expect it.survey().is_complete() and it.signer() == by("Ben Okafro")
  expect respell(edit it, "Ben Okafro", "Ben Okafor") fails Refusal.own_check
  respell(edit it, "Ana Ruiz", "Anna Ruiz")
  expect sign_as(edit it, "Ben Okafro") fails Refusal.own_repair
  sign_as(edit it, "Anna Ruiz")
}

test "a match that an older record already has stops no correction, unless that makes it closer" {
  var it =
    json.decode<Cable>(json.encode(mended_by(["Benjamin Okafor"])).replace("Di Wu", "Ben Okafor"))
  respell(edit it, "Ben Okafor", "ben okafor")
  expect respell(edit it, "ben okafor", "Benjamin Okafor") fails Refusal.own_check
}

test "nor may a link make a match that an older record has any closer" {
  var it = linked_by("Bne Okafor", "Ed Ng")
  mend(edit it, ["Benjamin Okafor"])
  it = json.decode<Cable>(json.encode(it).replace("Di Wu", "Ben Okafor"))
  respell(edit it, "Ed Ng", "Benjamin Okafor")
  it.record_repair([0], by("Bne Okafor"), "Tightened")
  expect respell(edit it, "Bne Okafor", "Ben Okafor") fails Refusal.own_check
}
