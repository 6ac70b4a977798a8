import json
import test_tabs { BrowserTab, css, open_tab }
import ../rules/cable { Cable }
import ../rules/helpers as rule_helpers { cable_to }

pub fn open_practice() -> BrowserTab {
  tab = open_tab("/")
  tab.click("Try the practice cable")
  tab
}

pub fn tally(tab: BrowserTab) -> Text { tab.texts(css(".tally li")).join(", ") }

pub fn diagnoses(tab: BrowserTab) -> List<Text> { tab.texts(css(".finding h3")) }

pub fn selected(tab: BrowserTab) -> Text { tab.name_of(css(".lane[aria-pressed=true]")) }

pub fn pick(tab: BrowserTab, wire: Int) { tab.click(css(".lane[aria-label^='Wire {wire}:']")) }

// Types readings into the test form, for this wire or else for the one that the form is on. Unless
// they're given, they're a good result for a wire that goes from AN to BN and should read 10 Ω.
pub fn fill(
  tab: BrowserTab,
  wire: Int? = none,
  found: Str? = none,
  ohms: Str = "10",
  to_ground: Str = ">999",
  to_wires: Str = ">999",
) {
  if wire is some(number) { pick(tab, number) }
  tab.type("Comes out at", found else "B{wire else panic("give a wire, or where it's found")}")
  tab.type("Resistance", ohms)
  tab.type("To ground", to_ground)
  tab.type("To other wires", to_wires)
}

pub fn record(
  tab: BrowserTab,
  wire: Int? = none,
  found: Str? = none,
  ohms: Str = "10",
  to_ground: Str = ">999",
  to_wires: Str = ">999",
) {
  fill(tab, wire: wire, found: found, ohms: ohms, to_ground: to_ground, to_wires: to_wires)
  tab.click("Record result")
}

pub fn record_broken(tab: BrowserTab, wire: Int) {
  fill(tab, wire: wire)
  tab.click("Nowhere")
  tab.click("Record result")
}

pub fn record_continuity(tab: BrowserTab, wire: Int, found: Str) {
  tab.click("Continuity")
  pick(tab, wire)
  tab.type("Comes out at", found)
  tab.type("Resistance", "10")
  tab.click("Record result")
}

pub fn record_insulation(
  tab: BrowserTab,
  wire: Int,
  to_ground: Str = ">999",
  to_wires: Str = ">999",
) {
  tab.click("Insulation")
  pick(tab, wire)
  tab.type("To ground", to_ground)
  tab.type("To other wires", to_wires)
  tab.click("Record result")
}

pub fn alerts(tab: BrowserTab) -> List<Text> { tab.texts(css("p.alert")) }

pub fn refusals(tab: BrowserTab) -> List<Text> { tab.texts(css("p.alert.danger")) }

pub const own_repair = "Whoever made a repair can't verify it. Hand over to someone else."
pub const own_limits = "Whoever made a repair can't correct the limits. Hand over to someone else."
pub const needs_note = "Add a note that says why."

pub fn repair(tab: BrowserTab, title: Str, by: Str = "Ben Okafor") {
  tab.click("Repair: {title}")
  tab.type("Repaired by", by)
  tab.click("Record repair")
}

// Makes a cable whose wires should read 6.05 Ω, and pass from 5.25 Ω to 6.85 Ω.
pub fn open_new_cable() -> BrowserTab {
  tab = open_tab("/")
  tab.click("New cable")
  tab.type("Cable name", "SC-204")
  tab.type("Length", "500")
  tab.click("Create cable")
  tab
}

pub fn rows(tab: BrowserTab, table: Str) -> List<Text> {
  tab.texts(css("[aria-label='{table}'] tbody tr:has(td + td)"))
}

// Takes the practice cable through its repairs, up to where it can be signed.
pub fn open_mended_practice() -> BrowserTab {
  tab = open_practice()
  tab.click("Test the rest for me")
  for title in diagnoses(tab) { repair(tab, title) }
  tab.click("Test the rest for me")
  tab.click("I’m none of them")
  tab
}

pub fn sign(tab: BrowserTab, name: Str, confirms: Bool = false) {
  tab.type("Signed by", name)
  if confirms { tab.click(not_a_repairer) }
  tab.click("Sign certificate")
}

// Opens a cable at its test form, with Ana Ruiz as the tester.
pub fn open_saved(it: Cable) -> BrowserTab {
  tab = open_tab("/")
  tab.store_file("cables/saved", json.encode(it).bytes)
  tab.visit("/?cable=saved")
  tab.type("Tested by", "Ana Ruiz")
  tab
}

// Its wires pass from 8.80 Ω to 11.20 Ω, with 100 MΩ at 500 V.
pub fn open_three_wires() -> BrowserTab { open_saved(cable_to("B1 B2 B3")) }

// Opens that cable, with a good result for each of these wires.
pub fn open_tested_by(name: Str, wires: [Int] = [1, 2, 3]) -> BrowserTab {
  tab = open_three_wires()
  tab.type("Tested by", name)
  for wire in wires { record(tab, wire: wire) }
  tab
}

pub fn open_signed() -> BrowserTab {
  tab = open_tested_by("Ana Ruiz")
  tab.click("Certificate")
  sign(tab, "Ana Ruiz")
  tab
}

// Fills in a correction of one of the limits, and leaves it to be saved.
pub fn start_correcting_limit(tab: BrowserTab, limit: Str, value: Str, by: Str = "Cy Tran") {
  tab.click("Setup")
  tab.click("Edit limits")
  tab.type(limit, value)
  tab.type("Corrected by", by)
  tab.type("Note", "Read the project’s limits again")
}

pub const not_a_repairer = "I’m not anyone named here"

pub fn repairers(tab: BrowserTab) -> List<Text> { tab.texts(css(".repairers q")) }

pub fn enter_wire(tab: BrowserTab, typed: Str) {
  tab.type("Wires worked on", typed)
  tab.press("enter")
}

// Fills in a repair, and leaves it to be recorded.
pub fn start_repair(tab: BrowserTab, wires: [Int], by: Str) {
  tab.click("Other repair")
  tab.type("Repaired by", by)
  for wire in wires { enter_wire(tab, "{wire}") }
  tab.type("What was done", "Remade the joint")
}

pub fn repair_wires(tab: BrowserTab, wires: [Int], by: Str) {
  start_repair(tab, wires, by)
  tab.click("Record repair")
}

// Returns each wire's verdict, as the diagram has it.
pub fn verdicts(tab: BrowserTab) -> List<Text> {
  List.filled_by(tab.count(css(".lane")), wire => {
    name = tab.name_of(css(".lane[aria-label^='Wire {wire + 1}:']"))
    Text(name.cut_text(": ").1 else panic("a lane names its verdict"))
  })
}

// Returns the certificate's summary, and the title of each entry that it tells.
pub fn story(tab: BrowserTab) -> List<Text> {
  tab.click("Certificate")
  tab.texts(css(".summary, .what b"))
}

// Leaves the dialog open if the correction is refused.
pub fn correct_name(
  tab: BrowserTab,
  wrong: Str,
  right: Str,
  by: Str = "Cy Tran",
  why: Str = "Typo",
) {
  tab.click("History")
  tab.click("Correct a name")
  tab.click(css(".spellings label", text: wrong))
  tab.type("Right spelling", right)
  tab.type("Corrected by", by)
  tab.type("Reason", why)
  tab.click("Record correction")
}

pub fn download_file(tab: BrowserTab) -> Text {
  tab.click("More")
  tab.click("Download the record")
  (tab.downloads().last() else panic("nothing was downloaded")).text()
}

pub fn open_file(tab: BrowserTab, text: Str) {
  tab.visit("/")
  tab.add_file("record.json", "application/json", text.bytes)
  tab.drop_files(css("h1"), ["record.json"])
}
