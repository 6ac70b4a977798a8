import test_tabs { css }
import ./helpers {
  alerts, enter_wire, open_mended_practice, open_practice, open_signed, own_repair, record,
  record_continuity, record_insulation, repair, rows, sign,
}

with test_tabs

test "a draft shows each wire's latest readings, and none from before a repair" {
  set_time_limit(120s)
  tab = open_practice()
  repair(tab, "Wire 8 has too much resistance")
  tab.click("Certificate")
  expect tab.texts(css(".seal")) == ["Not certified"] and not tab.is_visible("Sign certificate")
  expect tab.is_visible("It can be signed once wires 1, 3 and 5 to 14 have passed.")
  expect tab.is_visible("2 of 14 wires passed, with 9 failed tests and 1 repair on record.")
  expect tab.is_visible("The schedule allows wires 13 and 14 to share far terminal D1.")
  ana = "Ana Ruiz, Mar 1, 2027, 8"
  expect rows(tab, "Results")[..8] == [
    "1 Signal 4 red A1 → B1 at B3, 7.41 Ω {ana}:46 AM >999 MΩ to ground, 720 MΩ to other wires {ana}:46 AM Fail",
    "2 Signal 4 yellow A2 → B2 at B2, 7.48 Ω {ana}:47 AM >999 MΩ to ground, 757 MΩ to other wires {ana}:47 AM Pass",
    "3 Signal 4 green A3 → B3 Missing Missing Not tested",
    "4 Signal 4 return A4 → B4 at B4, 7.62 Ω {ana}:49 AM >999 MΩ to ground, 831 MΩ to other wires {ana}:49 AM Pass",
    "5 Track 4T feed A5 → B5 at B5 and B6, 7.46 Ω {ana}:50 AM >999 MΩ to ground, 0 MΩ to other wires {ana}:50 AM Fail",
    "6 Track 4T return A6 → B6 at B5 and B6, 7.53 Ω {ana}:51 AM >999 MΩ to ground, 0 MΩ to other wires {ana}:51 AM Fail",
    "7 Crossing bell A7 → B7 open circuit {ana}:52 AM >999 MΩ to ground, 742 MΩ to other wires {ana}:52 AM Fail",
    "8 Case heater A8 → B8 Missing Missing Retest",
  ]
}

test "the signed certificate keeps the faults and the retests, and a later result unsigns it" {
  set_time_limit(120s)
  tab = open_mended_practice()
  tab.click("Go to the certificate")
  expect tab.texts(css(".seal")) == ["Unsigned"]
  sign(tab, "ben okafor", confirms: true)
  expect alerts(tab).has(own_repair)
  sign(tab, "Cy Tran", confirms: true)
  tab.reload()
  expect tab.texts(css(".seal")) == ["Certified"] and tab.texts(css(".signature b")) == ["Cy Tran"]
  expect tab.is_visible("14 of 14 wires passed, with 10 failed tests and 5 repairs on record.")
  told = tab.texts(css(".what b"))
  expect told.size == 25
  expect told.filter(title => title.contains("ire 7"))
    == ["Wire 7 failed: no continuity", "Repaired wire 7", "Wire 7 passed a retest"]

  tab.click("Test")
  record(tab, wire: 2, found: "B2", ohms: "7.5")
  tab.click("Certificate")
  expect tab.texts(css(".seal")) == ["Unsigned"] and tab.count(css(".signature")) == 0
  expect tab.is_visible("Signed, and later reopened")
}

test "only the certificate is printed, and it fits the sheet" {
  set_time_limit(120s)
  tab = open_practice()
  tab.type("Tested by", "Maximiliana Featherstonehaugh")
  record_continuity(tab, 13, "D1")
  record_insulation(tab, 14)
  tab.click("Certificate")
  expect tab.is_visible("Print") and tab.is_visible("Setup")
  tab.set_printing(true)
  expect not tab.is_visible("Print") and not tab.is_visible("Setup")
  expect tab.is_visible("This is a practice cable, and its readings are made up.")

  // This is the width of an A4 sheet, inside its margins.
  tab.resize(680, 1000)
  expect tab.bounding_boxes(css("table")).all(box => box.x + box.width <= 680.0)
}

test "no verdict is cut off on a screen, and each part has room on a phone" {
  set_time_limit(120s)
  tab = open_practice()
  tab.click("Certificate")
  for width in [1280, 820, 360] {
    tab.resize(width, 800)
    paper = tab.bounding_box(css(".paper"))
    expect tab.bounding_boxes(css(".standing, .part"))
      .all(box => box.x + box.width < paper.x + paper.width)
  }

  expect tab.bounding_boxes(css("div.part")).all(box => box.width > 200.0)
}

test "each form says that it would take the signature off, and one that records nothing leaves it" {
  set_time_limit(120s)
  tab = open_signed()
  tab.click("Test")
  expect alerts(tab) == ["A new result takes the signature off the certificate."]
  tab.click("Other repair")
  enter_wire(tab, "1")
  expect tab.texts(css(".reopens")) == [
    "This reopens wire 1, for someone else to test. It also takes the signature off the certificate.",
  ]
  tab.click("Cancel")

  tab.click("Setup")
  tab.click("Edit limits")
  expect alerts(tab) == [
    "Every result will be judged again, and the certificate will show this change. It will have to be signed again.",
  ]
  tab.click("Save")
  expect not tab.is_visible("Save")
  tab.click("Certificate")
  expect tab.texts(css(".seal")) == ["Certified"]
  tab.click("History")
  expect rows(tab, "History").size == 4
}
