import json
import test_tabs { BrowserTab, css }
import ../rules/helpers as rule_helpers { mended_by }
import ./helpers {
  alerts, fill, not_a_repairer, open_practice, open_saved, open_tested_by, open_three_wires,
  own_repair, pick, record, record_broken, refusals, repair, repair_wires, repairers, rows, sign,
  start_correcting_limit, tally,
}

with test_tabs

const unconfirmed = "Confirm that you're none of the repairers."

test "a repair is only verified or signed for by someone who has confirmed not making it" {
  set_time_limit(120s)
  tab = open_three_wires()
  for wire in [1, 2] { record_broken(tab, wire) }
  repair_wires(tab, [1, 2], "Ben and Cy")
  tab.type("Tested by", "Ben Okafor")
  pick(tab, 3)
  expect repairers(tab).is_empty() and not tab.is_visible(not_a_repairer)
  record(tab, wire: 3)
  record(tab, wire: 1)
  expect tally(tab) == "1 passed, 2 to retest"
  expect repairers(tab) == ["Ben and Cy"] and alerts(tab) == [unconfirmed]
  expect tab.value("Comes out at") == "B1" and tab.value("Resistance") == "10"

  tab.type("Tested by", "Ana Ruiz")
  tab.click(not_a_repairer)
  for wire in [1, 2] { record(tab, wire: wire) }
  expect tally(tab) == "3 passed"

  repair_wires(tab, [2], "Robert Hale")
  record(tab, wire: 2)
  expect repairers(tab) == ["Ben and Cy", "Robert Hale"] and alerts(tab) == [unconfirmed]
  tab.click(not_a_repairer)
  tab.click("Record result")

  tab.click("Certificate")
  sign(tab, "Ana Ruiz")
  expect repairers(tab) == ["Ben and Cy", "Robert Hale"] and alerts(tab) == [unconfirmed]
  expect tab.texts(css(".seal")) == ["Unsigned"]
  tab.click(not_a_repairer)
  tab.click("Sign certificate")
  expect tab.texts(css(".seal")) == ["Certified"]
}

test "someone whose name is too like the repairer's is refused, and isn't called the repairer" {
  set_time_limit(120s)
  tab = open_three_wires()
  repair_wires(tab, [1], "Dan Smith")
  tab.type("Tested by", "Daniela Smith")
  expect not tab.screen().contains("Daniela Smith repaired")
  expect alerts(tab) == [
    "Dan Smith repaired this wire, so someone else has to test it. Two people with such close names are only told apart if each has something of their own, such as a badge number, so the repair has to have been recorded with one too.",
  ]

  record(tab, wire: 1)
  tab.click(not_a_repairer)
  tab.click("Record result")
  expect alerts(tab).has(own_repair)
  expect tally(tab) == "1 to retest, 2 not tested"
}

table Form   | name_field: Str | button: Str {
  result     | "Tested by"     | "Record result"
  signature  | "Signed by"     | "Sign certificate"
  correction | "Corrected by"  | "Save"
}

fn fill_in(tab: BrowserTab, form: Form, name: Str) {
  match form {
    :result => fill(tab, wire: 1)
    :signature => tab.click("Certificate")
    :correction => start_correcting_limit(tab, "Length", "510")
  }

  tab.type(form.name_field, name)
}

fn makes_entry(tab: BrowserTab, form: Form) -> Bool {
  logged = tab.stored_file("cables/saved")
  tab.click(form.button)
  tab.stored_file("cables/saved") != logged
}

type Lapse = never_confirmed | taken_back | name_changed | name_changed_back | another_repairer

test "each form waits for a confirmation that's under the name in it, and covers every repairer" {
  set_time_limit(240s)
  (form, lapse) = (each(Form.all), each(Lapse.all))
  var names: List<Text> = ["Robert Hale", "Ben and Cy"]
  tab = open_saved(mended_by(names))
  fill_in(tab, form, "Bob Hale")
  if lapse != :never_confirmed { tab.click(not_a_repairer) }
  match lapse {
    :never_confirmed => {}
    :taken_back => tab.click(not_a_repairer)
    :name_changed => tab.type(form.name_field, "Ben Okafor")
    :name_changed_back => for name in ["Ben Okafor", "Bob Hale"] { tab.type(form.name_field, name) }
    :another_repairer => {
      // This comes from another tab.
      names.push("Dee Wu")
      tab.store_file("cables/saved", json.encode(mended_by(names)).bytes)
      if form == :result { fill(tab, wire: 1) }
    }
  }

  expect not makes_entry(tab, form)
  expect repairers(tab) == names and not tab.is_checked(not_a_repairer)

  // The refusal takes the keyboard to the box.
  tab.press("space")
  expect tab.is_checked(not_a_repairer) and makes_entry(tab, form)
}

test "no form lets a matching name through, and each names just the repairer that it matches" {
  set_time_limit(240s)
  (form, name) = (each(Form.all), each("Daniela Smith", "Daniela Smith 34"))
  tab = open_saved(mended_by(["Dee Wu", "Dan Smith", "Ed Ng"]))
  fill_in(tab, form, name)
  expect tab.texts(css(".too-close")).map(text => text.starts_with("Dan Smith repaired")) == [true]
  tab.click(not_a_repairer)
  expect not makes_entry(tab, form) and not tab.screen().contains("{name} repaired")
}

test "the practice cable's shortcut asks too, and its answer serves the form" {
  set_time_limit(120s)
  tab = open_practice()
  repair(tab, "Wire 7 is broken", by: "Robert Hale")
  repair(tab, "Wire 8 has too much resistance")
  tab.click("Test the rest for me")
  expect tab.is_visible("These wires were repaired by “Robert Hale” and “Ben Okafor”")
  tab.click("Cancel")
  expect tally(tab) == "2 passed, 7 failed, 2 to retest, 3 not tested"
  tab.click("Test the rest for me")
  tab.click("I’m none of them")
  expect tally(tab) == "6 passed, 8 failed" and tab.is_checked(not_a_repairer)
}

test "signing and correcting the limits each need a name" {
  set_time_limit(120s)
  tab = open_tested_by("Ana Ruiz")
  tab.click("Certificate")
  sign(tab, "...")
  expect refusals(tab) == ["Say who is signing."] and tab.texts(css(".seal")) == ["Unsigned"]
  start_correcting_limit(tab, "Length", "510", by: "")
  tab.click("Save")
  expect refusals(tab) == ["Say who is correcting the limits."]
  tab.click("Cancel")
  expect tab.texts(css(".limits dd"))[0] == "500 m"
  tab.click("History")
  expect rows(tab, "History").size == 3
}

test "a tester's confirmation serves only the test form, and lasts there until a reload" {
  set_time_limit(120s)
  tab = open_tested_by("Ana Ruiz")
  repair_wires(tab, [2], "Ben Okafor")
  tab.click(not_a_repairer)
  record(tab, wire: 2)
  tab.click("Certificate")
  tab.type("Signed by", "Ana Ruiz")
  expect not tab.is_checked(not_a_repairer)
  tab.click("Setup")
  tab.click("Edit limits")
  expect tab.value("Corrected by") == "Ana Ruiz" and not tab.is_checked(not_a_repairer)
  tab.click("Cancel")

  tab.click("Test")
  pick(tab, 2)
  expect tab.is_checked(not_a_repairer)
  tab.reload()
  pick(tab, 2)
  expect tab.value("Tested by") == "Ana Ruiz" and not tab.is_checked(not_a_repairer)
}
