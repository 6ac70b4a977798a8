import json
import test_tabs { css, open_tab }
import ./rules/helpers { by, cable_of, found_at, retest }
import ./views/helpers as page_helpers {
  diagnoses, not_a_repairer, open_new_cable, open_practice, record, repair, rows, selected, sign,
  tally,
}
import ./views/schedule_helpers { add_run, wires }

with test_tabs

test "a cable that isn't saved here says so" {
  expect open_tab("/?cable=elsewhere").is_visible("That cable isn’t saved in this browser.")
}

test "the example in README.md runs just as it's shown" {
  set_time_limit(240s)
  tab = open_tab("/")
  tab.click("New cable")
  tab.type("Cable name", "SC-1")
  tab.type("Length", "500")
  tab.type("Conductor", "20")
  tab.click("Create cable")
  tab.type("How many", "3")
  tab.click("Add wires")
  expect wires(tab) == ["1 A1 B1", "2 A2 B2", "3 A3 B3"]
  tab.click("Start testing")

  tab.type("Tested by", "Ana Ruiz")
  record(tab, found: "B1")
  tab.type("Comes out at", "none")
  for field in ["To ground", "To other wires"] { tab.type(field, ">999") }
  tab.click("Record result")
  record(tab, found: "B3")
  repair(tab, "Wire 2 is broken", by: "Ben Okafor")
  expect selected(tab) == "Wire 2: Retest"
  tab.click(not_a_repairer)
  record(tab, found: "B2")

  tab.click("Go to the certificate")
  sign(tab, "Ana Ruiz", confirms: true)
  expect tab.texts(css(".seal")) == ["Certified"]
  expect tab.is_visible("3 of 3 wires passed, with 1 failed test and 1 repair on record.")
}

test "a cable goes from its schedule to a certificate that has each tester, note and correction" {
  set_time_limit(240s)
  tab = open_new_cable()
  add_run(tab, 2, "A1", "B1")
  tab.click("Start testing")
  tab.type("Tested by", "Ana Ruiz")
  record(tab, found: "1", ohms: "7.2", to_wires: "850")
  tab.type("Tested by", "Cy Tran")
  tab.type("Note", "The label is faded")
  record(tab, found: "2", ohms: "7.3", to_wires: "850")
  expect tally(tab) == "2 failed"

  tab.click("Setup")
  for length in ["6000", "600"] {
    tab.click("Edit limits")
    tab.type("Length", length)
    tab.type("Note", "The drum says {length}")
    tab.click("Save")
  }

  tab.click("Your cables")
  expect rows(tab, "Your cables") == ["SC-204 2 of 2 passed"]
  tab.click("SC-204")
  tab.click("Certificate")
  sign(tab, "Ana Ruiz")
  expect tab.texts(css(".limits dd"))[0] == "600 m"
  expect rows(tab, "Results") == [
    "1 A1 → B1 at B1, 7.20 Ω Ana Ruiz, Mar 1, 2027, 9:00 AM >999 MΩ to ground, 850 MΩ to other wires Ana Ruiz, Mar 1, 2027, 9:00 AM Pass",
    "2 A2 → B2 at B2, 7.30 Ω Cy Tran, Mar 1, 2027, 9:00 AM >999 MΩ to ground, 850 MΩ to other wires Cy Tran, Mar 1, 2027, 9:00 AM Pass",
  ]
  expect tab.texts(css(".what q"))
    == ["The label is faded", "The drum says 6000", "The drum says 600"]
  expect tab.is_visible("2 of 2 wires passed, with 2 failed tests and 0 repairs on record.")

  tab.click("More")
  tab.click("Copy the setup to a new cable")
  expect tab.texts(css(".limits dd"))[0] == "600 m"
  tab.click("Your cables")
  expect rows(tab, "Your cables") == ["Copy of SC-204 Not started", "SC-204 Signed"]
}

test "every step fits a phone" {
  set_time_limit(120s)
  tab = open_practice()
  tab.resize(360, 740)
  for step in ["Setup", "Test", "History", "Certificate", "Signal Cable Test Certificate"] {
    tab.click(step)
    expect not tab.overflows_horizontally(css("html"))
  }
}

test "nothing that's pressed or typed at random breaks the page" {
  set_time_limit(240s)
  open_practice().run_random_steps(80)
}

// Every wire of a 100-pair cable is one terminal out, and is then repaired and tested again.
test "a large cable's certificate leaves nothing out" {
  set_time_limit(240s)
  var it = cable_of(200)
  for wire in 0..200 { it.record_test(wire, found_at("B{wire + 2}"), by("Ana")) }
  tab = open_tab("/")
  tab.store_file("cables/large", json.encode(it).bytes)
  tab.visit("/?cable=large")
  expect diagnoses(tab) == ["Row B is shifted by one terminal"]

  it.record_repair(it.schedule.positions(), by("Ben"), "Moved them all")
  for wire in 0..200 { retest(edit it, wire, found_at("B{wire + 1}"), "Ana") }
  tab.store_file("cables/large", json.encode(it).bytes)
  tab.click("Certificate")
  expect rows(tab, "Results").size == 200 and tab.count(css(".what")) == 401
  expect tab.is_visible("Repaired wires 1 to 200")
}
