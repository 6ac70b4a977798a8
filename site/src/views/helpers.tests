import test_tabs { BrowserTab, css, open_tab }

pub fn open_practice() -> BrowserTab {
  tab = open_tab("/")
  tab.click("Try the practice cable")
  tab
}

pub fn tally(tab: BrowserTab) -> Text { tab.texts(css(".tally li")).join(", ") }

pub fn diagnoses(tab: BrowserTab) -> List<Text> { tab.texts(css(".finding h3")) }
