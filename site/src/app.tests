import json
import test_tabs { css, open_tab }
import ./rules/helpers { by, cable_to, found_at }
import ./views/helpers as page_helpers { diagnoses, open_practice, rows }

with test_tabs

test "a cable that isn't saved here says so" {
  expect open_tab("/?cable=elsewhere").is_visible("That cable isn’t saved in this browser.")
}

test "every step fits a phone" {
  set_time_limit(120s)
  tab = open_practice()
  tab.resize(360, 740)
  for step in ["Setup", "Test", "History", "Certificate", "Signal Cable Test Certificate"] {
    tab.click(step)
    expect not tab.overflows_horizontally(css("html"))
  }
}

test "nothing that's pressed or typed at random breaks the page" {
  set_time_limit(240s)
  open_practice().run_random_steps(80)
}

// Every wire of a 100-pair cable is one terminal out, and is then repaired and tested again.
test "a large cable's certificate leaves nothing out" {
  set_time_limit(240s)
  var it = cable_to(List.filled_by(200, wire => "B{wire + 1}").join(" "))
  for wire in 0..200 { it.record_test(wire, found_at("B{wire + 2}"), by("Ana")) }
  tab = open_tab("/")
  tab.store_file("cables/large", json.encode(it).bytes)
  tab.visit("/?cable=large")
  expect diagnoses(tab) == ["Row B is shifted by one terminal"]

  it.record_repair(it.schedule.positions(), by("Ben"), "Moved them all")
  for wire in 0..200 { it.record_test(wire, found_at("B{wire + 1}"), by("Ana")) }
  tab.store_file("cables/large", json.encode(it).bytes)
  tab.click("Certificate")
  expect rows(tab, "Results").size == 200 and tab.count(css(".what")) == 401
  expect tab.is_visible("Repaired wires 1 to 200")
}
