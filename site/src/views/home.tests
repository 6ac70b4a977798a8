import test_tabs { css, open_tab }
import ./helpers { open_new_cable, rows }

with test_tabs

test "saved cables are listed with their progress" {
  tab = open_new_cable()
  tab.click("Signal Cable Test Certificate")
  tab.click("Try the practice cable")
  tab.back()
  expect rows(tab, "Your cables")
    == ["Practice cable 14C Millbrook Junction resignaling 2 of 14 passed", "SC-204 Not started"]
  tab.click("SC-204")
  expect tab.texts(css("h1")) == ["SC-204"]
}

test "a cable isn't created without a name and a possible length" {
  tab = open_tab("/")
  tab.click("New cable")
  tab.type("Cable name", " ")
  tab.type("Length", "0")
  tab.click("Create cable")
  expect tab.count(css(".field-error")) == 2 and tab.address() == "/"
}

test "a saved cable that can't be read is mentioned" {
  tab = open_tab("/")
  tab.store_file("cables/damaged", "\{}".bytes)
  tab.reload()
  expect tab.is_visible("1 saved cable couldn’t be read. Nothing has been erased.")
}
