import test_tabs { css, open_tab }

test "the first screen draws a cable with faults" with test_tabs {
  tab = open_tab("/")
  expect tab.count(css(".lane")) == 14 and tab.count(css(".lane.is-failed")) == 9
  expect tab.texts(css(".pin.spare")) == ["C5"] and tab.texts(css(".pin.shared")) == ["D1"]
}

test "a cable that isn't saved here says so" with test_tabs {
  expect open_tab("/?cable=elsewhere").is_visible("That cable isn’t saved in this browser.")
}
