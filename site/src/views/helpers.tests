import test_tabs { BrowserTab, css, open_tab }

pub fn open_practice() -> BrowserTab {
  tab = open_tab("/")
  tab.click("Try the practice cable")
  tab
}

pub fn tally(tab: BrowserTab) -> Text { tab.texts(css(".tally li")).join(", ") }

pub fn diagnoses(tab: BrowserTab) -> List<Text> { tab.texts(css(".finding h3")) }

pub fn selected(tab: BrowserTab) -> Text { tab.name_of(css(".lane[aria-pressed=true]")) }

pub fn pick(tab: BrowserTab, wire: Int) { tab.click(css(".lane[aria-label^='Wire {wire}:']")) }

pub fn fill(tab: BrowserTab, found: Str, ohms: Str = "7.5") {
  tab.type("Comes out at", found)
  tab.type("Resistance", ohms)
  tab.type("To ground", ">999")
  tab.type("To other wires", "850")
}

pub fn record(tab: BrowserTab, found: Str, ohms: Str = "7.5") {
  fill(tab, found, ohms: ohms)
  tab.click("Record result")
}

pub fn alerts(tab: BrowserTab) -> List<Text> { tab.texts(css("p.alert")) }

pub fn repair(tab: BrowserTab, title: Str, by: Str = "Ben Okafor") {
  tab.click("Repair: {title}")
  tab.type("Repaired by", by)
  tab.click("Record repair")
}

// Makes a cable whose wires should read 6.05 Ω, and pass from 5.25 Ω to 6.85 Ω.
pub fn open_new_cable() -> BrowserTab {
  tab = open_tab("/")
  tab.click("New cable")
  tab.type("Cable name", "SC-204")
  tab.type("Length", "500")
  tab.click("Create cable")
  tab
}

pub fn rows(tab: BrowserTab, table: Str) -> List<Text> {
  tab.texts(css("[aria-label='{table}'] tbody tr:has(td + td)"))
}

pub fn add_run(tab: BrowserTab, count: Int, near: Str, far: Str) {
  tab.type("How many", "{count}")
  tab.type("First near", near)
  tab.type("First far", far)
  tab.click("Add wires")
}

// Takes the practice cable through its repairs, up to where it can be signed.
pub fn open_mended_practice() -> BrowserTab {
  tab = open_practice()
  tab.click("Test the rest for me")
  for title in diagnoses(tab) { repair(tab, title) }
  tab.click("Test the rest for me")
  tab
}

pub fn sign(tab: BrowserTab, name: Str) {
  tab.type("Signed by", name)
  tab.click("Sign certificate")
}
