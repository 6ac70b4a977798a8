import test_tabs { css, open_tab }
import ./helpers { open_new_cable }

with test_tabs

test "the details can be corrected" {
  tab = open_new_cable()
  tab.click("Edit details")
  tab.type("Far end", "Case 9")
  tab.click("Save")
  expect tab.texts(css(".facts:not(.limits) dd")) == ["SC-204", "—", "—", "Case 9", "—"]
}

test "saving the details doesn't undo what another tab changed meanwhile" {
  set_time_limit(120s)
  tab = open_new_cable()
  other = open_tab(tab.address())
  tab.click("Edit details")
  tab.type("Far end", "Case 9")
  other.click("Edit details")
  other.type("Project", "Millbrook")
  other.click("Save")
  tab.click("Save")
  expect other.texts(css(".facts:not(.limits) dd")) == ["SC-204", "Millbrook", "—", "Case 9", "—"]
}
