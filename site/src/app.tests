import test_tabs { css, open_tab }

test "the first screen draws a cable with faults" with test_tabs {
  tab = open_tab("/")
  expect tab.count(css(".lane")) == 14 and tab.count(css(".lane.is-failed")) == 9
  expect tab.texts(css(".pin.spare")) == ["C5"] and tab.texts(css(".pin.shared")) == ["D1"]
}
