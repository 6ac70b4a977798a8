import test_tabs { css, open_tab }
import ./views/helpers { open_practice }

with test_tabs

test "a cable that isn't saved here says so" {
  expect open_tab("/?cable=elsewhere").is_visible("That cable isn’t saved in this browser.")
}

test "every step fits a phone" {
  set_time_limit(120s)
  tab = open_practice()
  tab.resize(360, 740)
  for step in ["Setup", "Test", "History", "Certificate", "Signal Cable Test Certificate"] {
    tab.click(step)
    expect not tab.overflows_horizontally(css("html"))
  }
}

test "nothing that's pressed or typed at random breaks the page" {
  set_time_limit(240s)
  open_practice().run_random_steps(80)
}
