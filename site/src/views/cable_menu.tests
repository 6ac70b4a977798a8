import json
import test_tabs { BrowserTab, css, open_tab }
import ../rules/cable { Cable, Details }
import ../rules/helpers as rule_helpers { by, cable_to, found_at }
import ./helpers {
  alerts, correct_name, open_mended_practice, open_practice, record, record_insulation, repair,
  rows, sign, tally, verdicts,
}

with test_tabs

fn download(tab: BrowserTab) -> Text {
  tab.click("More")
  tab.click("Download the record")
  (tab.downloads().last() else panic("nothing was downloaded")).text()
}

fn open_file(tab: BrowserTab, text: Str) {
  tab.visit("/")
  tab.add_file("record.json", "application/json", text.bytes)
  tab.drop_files(css("h1"), ["record.json"])
}

test "a record goes to another device and back, and an older file doesn't undo it" {
  set_time_limit(120s)
  tab = open_practice()
  (address, older) = (tab.address(), download(tab))
  phone = open_tab("/", browser: "phone")
  open_file(phone, older)
  repair(phone, "Wire 7 is broken")

  open_file(tab, download(phone))
  expect tab.address() == address and tally(tab) == "2 passed, 8 failed, 1 to retest, 3 not tested"
  open_file(tab, older)
  expect tab.address() == address and tally(tab) == "2 passed, 8 failed, 1 to retest, 3 not tested"
}

test "a longer log that has gone another way doesn't replace the one that's here" {
  set_time_limit(120s)
  tab = open_practice()
  address = tab.address()
  phone = open_tab("/", browser: "phone")
  open_file(phone, download(tab))
  repair(tab, "Wire 7 is broken")
  for title in ["Wire 8 has too much resistance", "Wires 5 and 6 are touching"] {
    repair(phone, title)
  }

  open_file(tab, download(phone))
  expect tab.address() != address and tally(tab) == "2 passed, 6 failed, 3 to retest, 3 not tested"
  tab.visit(address)
  expect tally(tab) == "2 passed, 8 failed, 1 to retest, 3 not tested"
}

const out_of_date = "Another copy of this cable has entries that this one lacks. Check it before you sign or print this one. Open the other copy"

test "a signed cable says so when another copy has since found a fault" {
  set_time_limit(240s)
  tab = open_mended_practice()
  phone = open_tab("/", browser: "phone")
  open_file(phone, download(tab))
  tab.click("Certificate")
  sign(tab, "Cy Tran", confirms: true)
  signed = tab.address()
  expect not alerts(tab).has(out_of_date)
  phone.type("Tested by", "Cy Tran")
  record(phone, wire: 2, found: "B2", ohms: "40")

  open_file(tab, download(phone))
  tab.visit(signed)
  expect alerts(tab).has(out_of_date)
  tab.click("Open the other copy")
  expect tally(tab) == "13 passed, 1 failed" and alerts(tab).has(out_of_date)
}

// Returns a copy of one cable, after these people have each tested its second wire.
fn copy_after(testers: Str, details: Details) -> Cable {
  var it = cable_to("B1 B2")
  it.record_test(0, found_at("B1"), by("Ana"))
  for name in testers.words() { it.record_test(1, found_at("B2"), by(name)) }
  it.set_details(details)
  it
}

// Opens a file in a browser that has `here` saved, at /?cable=here.
fn open_beside(here: Cable, file: Cable) -> BrowserTab {
  tab = open_tab("/")
  tab.store_file("cables/here", json.encode(here).bytes)
  open_file(tab, json.encode(file))
  tab
}

test "once a file is opened, the cable here has all of its entries, or else says that it hasn't" {
  set_time_limit(240s)
  (ours, theirs) = each(("", "Cy"), ("Cy", ""), ("Cy", "Cy"), ("Cy", "Di"), ("Cy", "Di Cy"))
  here = copy_after(ours, Details { name: "SC-1" })
  file = copy_after(theirs, Details { name: each("SC-1", "SC-001") })
  tab = open_beside(here, file)
  tab.visit("/?cable=here&step=certificate")
  kept = json.decode<Cable>(download(tab))
  expect alerts(tab).has(out_of_date) == file.entries.any(entry => not kept.entries.has(entry))
}

test "a file that replaces the instruments says what they were" {
  set_time_limit(120s)
  here = copy_after("", Details { name: "SC-1", instruments: "Megger 4471" })
  tab = open_beside(here, copy_after("Cy", Details { name: "SC-1" }))
  expect tally(tab) == "2 passed"
  expect tab.is_visible(
    "The cable has been brought up to date. The file’s details have replaced Instruments “Megger 4471”."
  )
}

test "once a file is opened, each detail of either copy is still saved, or is on the screen" {
  set_time_limit(240s)
  (ours, theirs) = each(("", "Cy"), ("Cy", ""))
  old_details = Details {
    name: "SC-1",
    project: "Mill",
    near_end: "Hut",
    far_end: "Case 4",
    instruments: "Fluke",
  }

  new_details = each(
    Details {
      name: "SC-1",
      project: "Brook",
      near_end: "Tower",
      far_end: "Case 9",
      instruments: "Megger",
    },
    Details { name: "SC-1" },
  )
  tab = open_beside(copy_after(ours, old_details), copy_after(theirs, new_details))
  said = tab.screen()
  saved = download(tab)
  for details in [old_details, new_details] {
    Details { name, project, near_end, far_end, instruments } = details
    for text in [name, project, near_end, far_end, instruments] {
      expect saved.contains(text) or said.contains("“{text}”")
    }
  }
}

test "a file that isn't a record is turned away" {
  tab = open_tab("/")
  open_file(tab, "Wire,From,To")
  expect tab.is_visible("That isn’t a cable record, or it breaks the rules.")
}

test "a copy has the schedule and none of the results" {
  set_time_limit(120s)
  tab = open_practice()
  tab.click("More")
  tab.click("Copy the setup to a new cable")
  expect tab.texts(css("h1")) == ["Copy of Practice cable 14C"] and tally(tab) == "14 not tested"
  tab.click("Start testing")
  expect tab.value("Tested by") == "" and not tab.is_visible("Read meter")
}

test "a cable is only deleted once that's confirmed" {
  set_time_limit(120s)
  tab = open_practice()
  for answer in ["Cancel", "Delete"] {
    tab.click("More")
    tab.click("Delete this cable")
    tab.click(answer)
  }

  tab.reload()
  expect tab.address() == "/" and rows(tab, "Your cables").is_empty()
}

// An earlier release wrote this. Dee Wu widened the tolerance to pass her own repair, and the test
// voltage then went from 500 to 1,000 V with no word of why.
const corrected_by_repairer: [u8] = embed "../rules/golden/corrected_by_repairer.cable.json"

test "a certificate whose corrections could no longer be entered still opens as certified" {
  set_time_limit(120s)
  tab = open_tab("/")
  open_file(tab, corrected_by_repairer.utf8_lossy())
  tab.click("Certificate")
  expect tally(tab) == "3 passed" and tab.texts(css(".seal")) == ["Certified"]
  expect tab.texts(css(".limits dd"))[3..] == ["4.80 to 15.20 Ω", "100 MΩ or more at 1000 V"]
}

// The last release that took all four readings at once wrote these, each after three good results.
const signed_in_one_pass: [u8] = embed "../rules/golden/signed_in_one_pass.cable.json"
const raised_after_one_pass: [u8] = embed "../rules/golden/raised_after_one_pass.cable.json"

test "cables from before there were two passes open with the verdicts that they had" {
  set_time_limit(120s)
  tab = open_tab("/")
  open_file(tab, signed_in_one_pass.utf8_lossy())
  tab.click("Certificate")
  expect tally(tab) == "3 passed" and tab.texts(css(".seal")) == ["Certified"]
  expect download(tab).bytes == signed_in_one_pass

  open_file(tab, raised_after_one_pass.utf8_lossy())
  expect tally(tab) == "3 to retest"
}

fn shown_in(tab: BrowserTab) -> List<Text> {
  tab.click("Certificate")
  results = rows(tab, "Results")
  tab.click("History")
  results + rows(tab, "History")
}

test "an older cable needs only its insulation again, and then goes to another browser whole" {
  set_time_limit(120s)
  tab = open_tab("/")
  open_file(tab, raised_after_one_pass.utf8_lossy())
  tab.type("Tested by", "Cy Tran")
  record_insulation(tab, 1)
  expect verdicts(tab) == ["Pass", "Retest", "Retest"]

  phone = open_tab("/", browser: "phone")
  open_file(phone, download(tab))
  expect verdicts(phone) == ["Pass", "Retest", "Retest"]
  expect shown_in(phone) == shown_in(tab) and shown_in(phone).size == 8
}

// The last release that couldn't correct a name wrote this, after three good results by "Ana Riuz".
const misspelled: [u8] = embed "../rules/golden/misspelled.cable.json"

test "a cable from before names could be corrected opens, and is saved as it was" {
  set_time_limit(120s)
  tab = open_tab("/")
  open_file(tab, misspelled.utf8_lossy())
  expect tally(tab) == "3 passed" and download(tab).bytes == misspelled
}

test "a corrected name goes to another browser, and reaches the name in its test form" {
  set_time_limit(120s)
  (tab, phone) = (open_tab("/"), open_tab("/", browser: "phone"))
  open_file(tab, misspelled.utf8_lossy())
  open_file(phone, misspelled.utf8_lossy())
  phone.type("Tested by", "Ana Riuz ")
  correct_name(tab, "Ana Riuz", "Ana Ruiz")
  open_file(phone, download(tab))
  expect phone.is_visible("The cable has been brought up to date.")
  expect phone.value("Tested by") == "Ana Ruiz" and verdicts(phone) == ["Pass", "Pass", "Pass"]
  shown = shown_in(phone)
  expect shown == shown_in(tab) and shown.size == 7
  expect shown[..6].all(row => row.contains("Ana Ruiz") and not row.contains("Ana Riuz"))
  phone.click("Your cables")
  expect rows(phone, "Your cables") == ["SC-1 3 of 3 passed"]
}

// The last release that didn't link spellings wrote this. Its repairer retested and signed under
// one.
const linked_spellings: [u8] = embed "../rules/golden/linked_spellings.cable.json"

test "a cable from before spellings were linked still opens as certified" {
  set_time_limit(120s)
  tab = open_tab("/")
  open_file(tab, linked_spellings.utf8_lossy())
  tab.click("Certificate")
  expect tally(tab) == "3 passed" and tab.texts(css(".seal")) == ["Certified"]
  expect download(tab).bytes == linked_spellings
}
