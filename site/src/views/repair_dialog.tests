import json
import test_tabs { BrowserTab, css, open_tab, role }
import ../rules/helpers as rule_helpers { by, cable_of, cable_to, found_at }
import ../rules/schedule { Schedule, Wire }
import ../rules/wording
import ./helpers {
  alerts, diagnoses, enter_wire, fill, not_a_repairer, open_new_cable, open_practice, open_saved,
  open_three_wires, own_repair, pick, record, record_broken, repair, selected, tally, verdicts,
}
import ./schedule_helpers { paste_in_dialog }

with test_tabs

test "a repair reopens its wires, and only someone else can retest them" {
  tab = open_practice()
  repair(tab, "Wire 7 is broken", by: "ruiz, ana")
  expect tally(tab) == "2 passed, 8 failed, 1 to retest, 3 not tested"
  expect selected(tab) == "Wire 7: Retest" and tab.is_visible("Retest wire 7")
  [warning] = alerts(tab) else panic("there's one warning")
  expect warning.starts_with("ruiz, ana repaired this wire, so someone else has to test it.")

  record(tab, found: "B7", ohms: "7.5")
  expect alerts(tab).has(own_repair)
  tab.click("Test the rest for me")
  expect tally(tab) == "2 passed, 8 failed, 1 to retest, 3 not tested"

  tab.type("Tested by", "Ben Okafor")
  tab.click(not_a_repairer)
  tab.click("Record result")
  expect tally(tab) == "3 passed, 8 failed, 3 not tested"
}

test "the dialog says which other wires a repair disturbs" {
  tab = open_practice()
  tab.click("Test the rest for me")
  tab.click("Other repair")
  tab.type("Repaired by", "Ben Okafor")
  tab.click("Record repair")
  expect alerts(tab) == ["Choose the wires that were worked on."]

  tab.type("Wires worked on", "13")
  tab.click(role(:option, "Wire 13 · Common return"))
  expect tab.has_text(css(".reopens"), "This reopens wires 13 and 14, for someone else to test.")
  tab.press("tab")
  tab.click("Record repair")
  expect alerts(tab).has("Say what was done.")

  tab.type("What was done", "Replaced the ferrule")
  tab.click("Record repair")
  expect tally(tab) == "2 passed, 10 failed, 2 to retest"
}

test "a repair needs a name, and one that's canceled changes nothing" {
  tab = open_practice()
  repair(tab, "Wire 7 is broken", by: "")
  expect alerts(tab).has("Say who made the repair.")
  tab.click("Cancel")
  expect diagnoses(tab).has("Wire 7 is broken")
}

test "readings that were typed before a repair aren't offered after it" {
  tab = open_practice()
  fill(tab, wire: 7, found: "B7", ohms: "7.5")
  repair(tab, "Wire 7 is broken")
  expect selected(tab) == "Wire 7: Retest" and tab.value("Resistance") == ""
}

test "two tabs work on the same cable, and each is bound by the other's repairs" {
  set_time_limit(120s)
  tab = open_practice()
  other = open_tab(tab.address())
  pick(other, 7)
  repair(tab, "Wire 7 is broken", by: "Ana Ruiz")
  record(other, found: "B7", ohms: "7.5")
  record(other, wire: 13, found: "D1", ohms: "7.5")
  expect tally(tab) == "3 passed, 8 failed, 1 to retest, 2 not tested"
  expect tally(other) == tally(tab)
}

test "Enter picks the wire that's been typed, and doesn't record the repair without it" {
  set_time_limit(120s)
  tab = open_practice()
  tab.click("Repair: Wire 7 is broken")
  tab.type("Repaired by", "Ben Okafor")
  enter_wire(tab, "heater")
  expect tab.has_text(css(".reopens"), "This reopens wires 7 and 8,")
}

test "a wire that's typed and not picked isn't left out of the repair" {
  set_time_limit(120s)
  tab = open_practice()
  tab.click("Repair: Wire 7 is broken")
  tab.type("Repaired by", "Ben Okafor")
  tab.type("Wires worked on", "2")
  tab.press("tab")
  tab.click("Record repair")
  expect tally(tab) == "2 passed, 9 failed, 3 not tested"
  expect alerts(tab).has("Pick “2” from the list of wires, or clear it.")

  tab.type("Wires worked on", "")
  tab.press("tab")
  tab.click("Record repair")
  expect tally(tab) == "2 passed, 8 failed, 1 to retest, 3 not tested"
}

test "a wire's number picks that wire, and not one that has it in its circuit" {
  set_time_limit(120s)
  tab = open_practice()
  tab.click("Other repair")
  enter_wire(tab, "4")
  expect tab.texts(css(".reopens")) == ["This reopens wire 4, for someone else to test."]
}

// Each label is also part of an earlier wire's label or circuit.
test "whichever label is typed, and however the field is left, no other repair is recorded" {
  set_time_limit(240s)
  key = each("enter", "tab")
  tab = open_new_cable()
  paste_in_dialog(tab, "12,A1,B1,Track 3\n2,A2,B2,Lamp 1\n3,A3,B3\n1,A4,B4\nr,A5,B5")
  for label in ["2", "3", "1", "R"] {
    tab.click("Test")
    tab.click("Other repair")
    tab.type("Repaired by", "Ben Okafor")
    tab.type("Wires worked on", label)
    tab.press(key)
    tab.type("What was done", "Tightened")
    tab.click("Record repair")
    if key == "tab" {
      expect alerts(tab) == ["Pick “{label}” from the list of wires, or clear it."]
      tab.click("Cancel")
    } else {
      tab.click("History")
      expect tab.texts(css(".what b")).last() == "Repaired wire {label.lower_ascii()}"
    }
  }
}

test "a chosen wire stays chosen, or goes, if another tab removes a wire before testing begins" {
  set_time_limit(120s)
  (removed, reopens) = each(("1", "This reopens wire 2, for someone else to test."), ("2", ""))
  var it = cable_to("B1 B2 B3")
  tab = open_saved(it)
  tab.click("Other repair")
  enter_wire(tab, "2")
  it.set_schedule(Schedule { wires: it.schedule.wires.filter(wire => wire.label != removed) })
  tab.store_file("cables/saved", json.encode(it).bytes)
  expect tab.texts(css(".reopens")).join("") == reopens
}

test "typing a wire that's already in the repair changes nothing, and clears the text" {
  set_time_limit(120s)
  (typed, repaired, tenth) = each(("1", "wire 1", "Pass"), ("10", "wires 1 and 10", "Retest"))
  var it = cable_of(12)
  for wire in 0..12 {
    it.record_test(wire, found_at(if wire == 0 { "" } else { "B{wire + 1}" }), by("Ana Ruiz"))
  }

  tab = open_saved(it)
  tab.click("Repair: Wire 1 is broken")
  tab.type("Repaired by", "Ben Okafor")
  enter_wire(tab, typed)
  expect tab.value("Wires worked on") == "" and tab.is_focused("Wires worked on")
  expect alerts(tab) == ["This reopens {repaired}, for someone else to test."]
  tab.click("Record repair")
  expect verdicts(tab)[9] == tenth
  tab.click("History")
  expect tab.texts(css(".what b"))[12..] == ["Repaired {repaired}"]
}

// Each wire's label is also part of another's label or circuit.
const look_alikes = [
  ("12", "Lamp 1"), ("1", ""), ("2", "Relay"), ("r", "Wire 2"), ("1A", ""), ("-", "1-2"),
]

test "however often wires are named, and in whatever order, just those are chosen" {
  set_time_limit(240s)
  var it = cable_to("B1 B2 B3 B4 B5 B6")
  wires = List.filled_by(look_alikes.size, at => {
    Wire { ..it.schedule.wires[at], label: look_alikes[at].0, circuit: look_alikes[at].1 }
  })

  it.set_schedule(Schedule { wires })
  names = each(
    wires.map(wire => Text(wire.label)),
    wires.map(wire => " {wire.label.upper_ascii()} "),
    wires.map(wire => "wire {wire.label}"),
    wires.map(wire => wording.wire_title(wire)),
  )
  first = each(0..wires.size)
  tab = open_saved(it)
  tab.click("Other repair")
  var named = Set<Int>()
  for step in 0..wires.size {
    next = (first + step) % wires.size
    _ = named.add(next)
    listed = wording.wires_named(it.schedule, it.schedule.positions().filter(at => named.has(at)))
    for wire in [next, next, first] {
      enter_wire(tab, names[wire])
      expect alerts(tab) == ["This reopens {listed}, for someone else to test."]
      expect tab.value("Wires worked on") == ""
    }
  }
}

test "a wire that's already chosen is offered as that, and a click on it only clears the text" {
  set_time_limit(120s)
  tab = open_three_wires()
  record_broken(tab, 1)
  tab.click("Repair: Wire 1 is broken")
  tab.type("Wires worked on", "1")
  expect tab.texts(css("[role=option]")) == ["Wire 1 (already chosen)"]
  tab.click(role(:option, "Wire 1 (already chosen)"))
  expect tab.value("Wires worked on") == ""
  expect alerts(tab) == ["This reopens wire 1, for someone else to test."]
}
