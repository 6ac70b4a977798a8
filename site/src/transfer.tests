// Carrying a cable between browsers as a file. Older files are in earlier_releases.tests.
import json
import test_tabs { BrowserTab, css, open_tab }
import ./rules/cable { Cable, Details }
import ./rules/helpers as rule_helpers { by, cable_to, found_at }
import ./views/helpers {
  alerts, download_file, open_file, open_mended_practice, open_practice, open_signed, record,
  repair, rows, sign, tally,
}

with test_tabs

test "a record goes to another device and back, and an older file doesn't undo it" {
  set_time_limit(120s)
  tab = open_practice()
  (address, older) = (tab.address(), download_file(tab))
  phone = open_tab("/", browser: "phone")
  open_file(phone, older)
  repair(phone, "Wire 7 is broken")

  open_file(tab, download_file(phone))
  expect tab.address() == address and tally(tab) == "2 passed, 8 failed, 1 to retest, 3 not tested"
  open_file(tab, older)
  expect tab.address() == address and tally(tab) == "2 passed, 8 failed, 1 to retest, 3 not tested"
}

test "a longer log that has gone another way doesn't replace the one that's here" {
  set_time_limit(120s)
  tab = open_practice()
  address = tab.address()
  phone = open_tab("/", browser: "phone")
  open_file(phone, download_file(tab))
  repair(tab, "Wire 7 is broken")
  for title in ["Wire 8 has too much resistance", "Wires 5 and 6 are touching"] {
    repair(phone, title)
  }

  open_file(tab, download_file(phone))
  expect tab.address() != address and tally(tab) == "2 passed, 6 failed, 3 to retest, 3 not tested"
  tab.visit(address)
  expect tally(tab) == "2 passed, 8 failed, 1 to retest, 3 not tested"
}

const out_of_date = "Another copy of this cable has entries that this one lacks. Check it before you sign or print this one. Open the other copy"

test "a signed cable says so when another copy has since found a fault" {
  set_time_limit(240s)
  tab = open_mended_practice()
  phone = open_tab("/", browser: "phone")
  open_file(phone, download_file(tab))
  tab.click("Certificate")
  sign(tab, "Cy Tran", confirms: true)
  signed = tab.address()
  expect not alerts(tab).has(out_of_date)
  phone.type("Tested by", "Cy Tran")
  record(phone, wire: 2, found: "B2", ohms: "40")

  open_file(tab, download_file(phone))
  tab.visit(signed)
  expect alerts(tab).has(out_of_date)
  tab.click("Open the other copy")
  expect tally(tab) == "13 passed, 1 failed" and alerts(tab).has(out_of_date)
}

// Returns a copy of one cable, after these people have each tested its second wire.
fn copy_after(testers: Str, details: Details) -> Cable {
  var it = cable_to("B1 B2")
  it.record_test(0, found_at("B1"), by("Ana"))
  for name in testers.words() { it.record_test(1, found_at("B2"), by(name)) }
  it.set_details(details)
  it
}

// Opens a file in a browser that has `here` saved, at /?cable=here.
fn open_beside(here: Cable, file: Cable) -> BrowserTab {
  tab = open_tab("/")
  tab.store_file("cables/here", json.encode(here).bytes)
  open_file(tab, json.encode(file))
  tab
}

test "once a file is opened, the cable here has all of its entries, or else says that it hasn't" {
  set_time_limit(240s)
  (ours, theirs) = each(("", "Cy"), ("Cy", ""), ("Cy", "Cy"), ("Cy", "Di"), ("Cy", "Di Cy"))
  here = copy_after(ours, Details { name: "SC-1" })
  file = copy_after(theirs, Details { name: each("SC-1", "SC-001") })
  tab = open_beside(here, file)
  tab.visit("/?cable=here&step=certificate")
  kept = json.decode<Cable>(download_file(tab))
  expect alerts(tab).has(out_of_date) == file.entries.any(entry => not kept.entries.has(entry))
}

test "a file that replaces the instruments says what they were" {
  set_time_limit(120s)
  here = copy_after("", Details { name: "SC-1", instruments: "Megger 4471" })
  tab = open_beside(here, copy_after("Cy", Details { name: "SC-1" }))
  expect tally(tab) == "2 passed"
  expect tab.is_visible(
    "The cable has been brought up to date. The file’s details have replaced Instruments “Megger 4471”."
  )
}

test "once a file is opened, each detail of either copy is still saved, or is on the screen" {
  set_time_limit(240s)
  (ours, theirs) = each(("", "Cy"), ("Cy", ""))
  old_details = Details {
    name: "SC-1",
    project: "Mill",
    near_end: "Hut",
    far_end: "Case 4",
    instruments: "Fluke",
  }

  new_details = each(
    Details {
      name: "SC-1",
      project: "Brook",
      near_end: "Tower",
      far_end: "Case 9",
      instruments: "Megger",
    },
    Details { name: "SC-1" },
  )
  tab = open_beside(copy_after(ours, old_details), copy_after(theirs, new_details))
  said = tab.screen()
  saved = download_file(tab)
  for details in [old_details, new_details] {
    Details { name, project, near_end, far_end, instruments } = details
    for text in [name, project, near_end, far_end, instruments] {
      expect saved.contains(text) or said.contains("“{text}”")
    }
  }
}

test "a file that isn't a record is turned away" {
  tab = open_tab("/")
  open_file(tab, "Wire,From,To")
  expect tab.is_visible("That isn’t a cable record, or it breaks the rules.")
}

test "a signed cable's own file adds nothing to the browser that it came from" {
  set_time_limit(120s)
  tab = open_signed()
  open_file(tab, download_file(tab))
  expect tab.is_visible("This browser already has everything in that file.")
  tab.click("Your cables")
  expect rows(tab, "Your cables") == ["SC-1 Signed"]
}
