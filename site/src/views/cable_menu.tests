import test_tabs { css }
import ./helpers { open_practice, rows, tally }

with test_tabs

test "a copy has the schedule and none of the results" {
  set_time_limit(120s)
  tab = open_practice()
  tab.click("More")
  tab.click("Copy the setup to a new cable")
  expect tab.texts(css("h1")) == ["Copy of Practice cable 14C"] and tally(tab) == "14 not tested"
  tab.click("Start testing")
  expect tab.value("Tested by") == "" and not tab.is_visible("Read meter")
}

test "a cable is only deleted once that's confirmed" {
  set_time_limit(120s)
  tab = open_practice()
  for answer in ["Cancel", "Delete"] {
    tab.click("More")
    tab.click("Delete this cable")
    tab.click(answer)
  }

  tab.reload()
  expect tab.address() == "/" and rows(tab, "Your cables").is_empty()
}
