import test_tabs { BrowserTab, css, open_tab }
import ./helpers {
  alerts, open_mended_practice, open_practice, pick, record, repair, rows, sign, tally,
}

with test_tabs

fn download(tab: BrowserTab) -> Text {
  tab.click("More")
  tab.click("Download the record")
  (tab.downloads().last() else panic("nothing was downloaded")).text()
}

fn open_file(tab: BrowserTab, text: Str) {
  tab.visit("/")
  tab.add_file("record.json", "application/json", text.bytes)
  tab.drop_files(css("h1"), ["record.json"])
}

test "a record goes to another device and back, and an older file doesn't undo it" {
  set_time_limit(120s)
  tab = open_practice()
  (address, older) = (tab.address(), download(tab))
  phone = open_tab("/", browser: "phone")
  open_file(phone, older)
  repair(phone, "Wire 7 is broken")

  open_file(tab, download(phone))
  expect tab.address() == address and tally(tab) == "2 passed, 8 failed, 1 to retest, 3 not tested"
  open_file(tab, older)
  expect tab.address() == address and tally(tab) == "2 passed, 8 failed, 1 to retest, 3 not tested"
}

test "a longer log that has gone another way doesn't replace the one that's here" {
  set_time_limit(120s)
  tab = open_practice()
  address = tab.address()
  phone = open_tab("/", browser: "phone")
  open_file(phone, download(tab))
  repair(tab, "Wire 7 is broken")
  for title in ["Wire 8 has too much resistance", "Wires 5 and 6 are touching"] {
    repair(phone, title)
  }

  open_file(tab, download(phone))
  expect tab.address() != address and tally(tab) == "2 passed, 6 failed, 3 to retest, 3 not tested"
  tab.visit(address)
  expect tally(tab) == "2 passed, 8 failed, 1 to retest, 3 not tested"
}

const out_of_date = "Another copy of this cable has entries that this one lacks. Check it before you sign or print this one. Open the other copy"

test "a signed cable says so when another copy has since found a fault" {
  set_time_limit(240s)
  tab = open_mended_practice()
  phone = open_tab("/", browser: "phone")
  open_file(phone, download(tab))
  tab.click("Certificate")
  sign(tab, "Cy Tran")
  signed = tab.address()
  expect not alerts(tab).has(out_of_date)
  phone.type("Tested by", "Cy Tran")
  pick(phone, 2)
  record(phone, "B2", ohms: "40")

  open_file(tab, download(phone))
  tab.visit(signed)
  expect alerts(tab).has(out_of_date)
  tab.click("Open the other copy")
  expect tally(tab) == "13 passed, 1 failed" and alerts(tab).has(out_of_date)
}

test "a file that isn't a record is turned away" {
  tab = open_tab("/")
  open_file(tab, "Wire,From,To")
  expect tab.is_visible("That isn’t a cable record, or it breaks the rules.")
}

test "a copy has the schedule and none of the results" {
  set_time_limit(120s)
  tab = open_practice()
  tab.click("More")
  tab.click("Copy the setup to a new cable")
  expect tab.texts(css("h1")) == ["Copy of Practice cable 14C"] and tally(tab) == "14 not tested"
  tab.click("Start testing")
  expect tab.value("Tested by") == "" and not tab.is_visible("Read meter")
}

test "a cable is only deleted once that's confirmed" {
  set_time_limit(120s)
  tab = open_practice()
  for answer in ["Cancel", "Delete"] {
    tab.click("More")
    tab.click("Delete this cable")
    tab.click(answer)
  }

  tab.reload()
  expect tab.address() == "/" and rows(tab, "Your cables").is_empty()
}
