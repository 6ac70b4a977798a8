import test_tabs { css }
import ./helpers {
  alerts, not_a_repairer, open_three_wires, pick, record_broken, record_good, repair_wires,
  repairers, sign, tally,
}

with test_tabs

const unconfirmed = "Confirm that you're none of the repairers."

test "a repair is only verified or signed for by someone who has confirmed not making it" {
  set_time_limit(120s)
  tab = open_three_wires()
  for wire in [1, 2] { record_broken(tab, wire) }
  repair_wires(tab, [1, 2], "Ben and Cy")
  tab.type("Tested by", "Ben Okafor")
  pick(tab, 3)
  expect repairers(tab).is_empty() and not tab.is_visible(not_a_repairer)
  record_good(tab, 3)
  record_good(tab, 1)
  expect tally(tab) == "1 passed, 2 to retest"
  expect repairers(tab) == ["Ben and Cy"] and alerts(tab) == [unconfirmed]
  expect tab.value("Comes out at") == "B1" and tab.value("Resistance") == "10"

  tab.type("Tested by", "Ana Ruiz")
  tab.click(not_a_repairer)
  for wire in [1, 2] { record_good(tab, wire) }
  expect tally(tab) == "3 passed"

  repair_wires(tab, [2], "Robert Hale")
  record_good(tab, 2)
  expect repairers(tab) == ["Ben and Cy", "Robert Hale"] and alerts(tab) == [unconfirmed]
  tab.click(not_a_repairer)
  tab.click("Record result")

  tab.click("Certificate")
  sign(tab, "Ana Ruiz")
  expect repairers(tab) == ["Ben and Cy", "Robert Hale"] and alerts(tab) == [unconfirmed]
  expect tab.texts(css(".seal")) == ["Unsigned"]
  tab.click(not_a_repairer)
  tab.click("Sign certificate")
  expect tab.texts(css(".seal")) == ["Certified"]
}

test "someone whose name is too like the repairer's is refused, and isn't called the repairer" {
  set_time_limit(120s)
  tab = open_three_wires()
  repair_wires(tab, [1], "Dan Smith")
  tab.type("Tested by", "Daniela Smith")
  expect not tab.screen().contains("Daniela Smith repaired")
  expect alerts(tab) == [
    "Dan Smith repaired this wire, so someone else has to test it. Two people with such close names are only told apart if each has something of their own, such as a badge number, so the repair has to have been recorded with one too.",
  ]

  record_good(tab, 1)
  tab.click(not_a_repairer)
  tab.click("Record result")
  expect alerts(tab).has("Whoever made a repair can't verify it. Hand over to someone else.")
  expect tally(tab) == "1 to retest, 2 not tested"
}
