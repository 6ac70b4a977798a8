import test_tabs { css }
import ./helpers { alerts, open_mended_practice, open_practice, pick, record, repair, rows, sign }

with test_tabs

test "a draft shows each wire's latest readings, and none from before a repair" {
  set_time_limit(120s)
  tab = open_practice()
  repair(tab, "Wire 8 has too much resistance")
  tab.click("Certificate")
  expect tab.texts(css(".seal")) == ["Not certified"] and not tab.is_visible("Sign certificate")
  expect tab.is_visible("It can be signed once wires 1, 3 and 5 to 14 have passed.")
  expect tab.is_visible("2 of 14 wires passed, with 9 failed tests and 1 repair on record.")
  expect tab.is_visible("The schedule allows wires 13 and 14 to share far terminal D1.")
  expect rows(tab, "Results")[..8] == [
    "1 Signal 4 red A1 → B1 B3 7.41 >999 720 Ana Ruiz Mar 1, 2027 Fail",
    "2 Signal 4 yellow A2 → B2 B2 7.48 >999 757 Ana Ruiz Mar 1, 2027 Pass",
    "3 Signal 4 green A3 → B3 Not tested",
    "4 Signal 4 return A4 → B4 B4 7.62 >999 831 Ana Ruiz Mar 1, 2027 Pass",
    "5 Track 4T feed A5 → B5 B5 and B6 7.46 >999 0 Ana Ruiz Mar 1, 2027 Fail",
    "6 Track 4T return A6 → B6 B5 and B6 7.53 >999 0 Ana Ruiz Mar 1, 2027 Fail",
    "7 Crossing bell A7 → B7 nowhere open >999 742 Ana Ruiz Mar 1, 2027 Fail",
    "8 Case heater A8 → B8 Retest",
  ]
}

test "the signed certificate keeps the faults and the retests, and a later result unsigns it" {
  set_time_limit(120s)
  tab = open_mended_practice()
  tab.click("Go to the certificate")
  expect tab.texts(css(".seal")) == ["Unsigned"]
  sign(tab, "ben okafor", confirms: true)
  expect alerts(tab).has("Whoever made a repair can't verify it. Hand over to someone else.")
  sign(tab, "Cy Tran", confirms: true)
  tab.reload()
  expect tab.texts(css(".seal")) == ["Certified"] and tab.texts(css(".signature b")) == ["Cy Tran"]
  expect tab.is_visible("14 of 14 wires passed, with 10 failed tests and 5 repairs on record.")
  told = tab.texts(css(".what b"))
  expect told.size == 25
  expect told.filter(title => title.contains("ire 7"))
    == ["Wire 7 failed: no continuity", "Repaired wire 7", "Wire 7 passed a retest"]

  tab.click("Test")
  pick(tab, 2)
  record(tab, "B2")
  tab.click("Certificate")
  expect tab.texts(css(".seal")) == ["Unsigned"] and tab.count(css(".signature")) == 0
  expect tab.is_visible("Signed, and later reopened")
}

test "only the certificate is printed, and it fits the sheet" {
  set_time_limit(120s)
  tab = open_practice()
  tab.click("Certificate")
  expect tab.is_visible("Print") and tab.is_visible("Setup")
  tab.set_printing(true)
  expect not tab.is_visible("Print") and not tab.is_visible("Setup")
  expect tab.is_visible("This is a practice cable, and its readings are made up.")

  // This is the width of an A4 sheet, inside its margins.
  tab.resize(680, 1000)
  expect tab.bounding_boxes(css("table")).all(box => box.x + box.width <= 680.0)
}
