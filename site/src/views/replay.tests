import test_tabs { css, wait }
import ./helpers { open_practice, pick, repair }

with test_tabs

test "the diagram can be taken back to any entry, or played through" {
  set_time_limit(120s)
  tab = open_practice()
  repair(tab, "Wire 7 is broken")
  tab.click("History")
  expect tab.texts(css(".caption")) == ["12 of 12 · Repaired wire 7"]
  expect tab.count(css(".lane.is-reopened")) == 1

  tab.click("Wire 5 failed: several terminals, leaks to other wires")
  expect tab.count(css(".lane.is-failed")) == 2 and tab.count(css(".lane.is-untested")) == 10
  tab.type("Entry", "0")
  expect tab.count(css(".lane.is-untested")) == 14

  tab.click("Replay")
  wait(1s)
  tab.click("Pause")
  wait(5s)
  expect tab.texts(css(".caption")) == ["2 of 12 · Wire 2 passed"]
  tab.click("Replay")
  wait(10s)
  expect tab.texts(css(".caption")) == ["12 of 12 · Repaired wire 7"]
}

test "the history can be searched" {
  tab = open_practice()
  repair(tab, "Wire 7 is broken")
  tab.click("History")
  tab.type("Search the history", "okafor")
  wait(1s)
  expect tab.texts(css(".what"))
    == ["Repaired wire 7 Wire 7 is broken. Reopened wire 7. Mended the break"]
}

test "the form shows the last thing that happened to its wire" {
  tab = open_practice()
  pick(tab, 8)
  expect tab.texts(css(".last")) == [
    "Last, by Ana Ruiz · Continuity: at B8, 11.84 Ω. Insulation: >999 MΩ to ground, 779 MΩ to other wires.",
  ]
}
