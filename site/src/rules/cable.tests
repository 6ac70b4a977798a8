import ./helpers { by, cable_to, found_at, schedule_to, usual_limits }

// Ana has found wires 1 and 2 swapped, and Ben has put them right.
fn repaired_swap() -> Cable {
  var it = cable_to("B1 B2 B3")
  for wire, far in ["B2", "B1", "B3"] { it.record_test(wire, found_at(far), by("Ana")) }
  it.record_repair([0], by("Ben"), "Swapped back")
  it
}

fn signed_cable() -> Cable {
  var it = repaired_swap()
  for wire, far in ["B1", "B2"] { it.record_test(wire, found_at(far), by("Ana")) }
  it.sign(by("Cy"))
  it
}

test "a repair reopens the wires that it touched" {
  expect repaired_swap().survey().standings() == [:reopened, :reopened, :accepted]
}

test "a repairer can test other wires, but not the repaired ones" {
  var it = repaired_swap()
  expect it.record_test(each(0, 1), found_at("B1"), by(" BEN ")) fails Refusal.own_repair
  it.record_test(2, found_at("B3"), by("Ben"))
}

test "a second repair doesn't let the first repairer verify the wire" {
  var it = repaired_swap()
  it.record_repair([0], by("Cy"), "Tightened")
  expect it.record_test(0, found_at("B1"), by(each("Ben", "Cy"))) fails Refusal.own_repair
}

test "a pass that follows a fail with no repair needs a reason" {
  var it = cable_to("B1")
  it.record_test(0, found_at(""), by("Ana"))
  it.record_test(0, found_at("B2"), by("Ana"))
  expect it.record_test(0, found_at("B1"), by("Ana"), note: " ") fails Refusal.needs_reason
  it.record_test(0, found_at("B1"), by("Ana"), note: "The probe had slipped")
  expect it.survey().is_complete() and it.entries.size == 3
}

test "signing takes a complete cable, and someone who made no repair" {
  var it = repaired_swap()
  expect it.sign(by("Cy")) fails Refusal.incomplete
  for wire, far in ["B1", "B2"] { it.record_test(wire, found_at(far), by("Ana")) }
  expect it.sign(by("Ben")) fails Refusal.own_repair
  it.sign(by("Ana"))
  expect it.sign(by("Cy")) fails Refusal.signed
  expect it.set_details(Details { name: "Another" }) fails Refusal.signed
}

test "any later entry withdraws the signature" {
  var it = signed_cable()
  expect it.signer() == by("Cy")
  it.record_test(2, found_at("B3"), by("Ana"))
  expect it.signer() is none
}

test "testing waits for a sound schedule, and then locks it" {
  var it = cable_to("B1 B1")
  expect it.record_test(0, found_at("B1"), by("Ana")) fails Refusal.schedule_unready
  it.set_schedule(schedule_to("B1 B2"))
  expect it.record_test(2, found_at("B1"), by("Ana")) fails Refusal.no_such_wire
  it.record_test(0, found_at("B2"), by("Ana"))
  expect it.set_schedule(schedule_to("B2 B1")) fails Refusal.schedule_locked
}

test "limits only change with a reason once testing has begun" {
  var it = signed_cable()
  longer = Limits { ..usual_limits, length: 900 }
  expect it.set_first_limits(longer) fails Refusal.needs_reason
  expect it.correct_limits(longer, by("Ana"), "") fails Refusal.needs_reason
  it.correct_limits(longer, by("Ana"), "Read the drum again")
  expect it.survey().standings() == [:failed, :failed, :failed] and it.signer() is none
  expect it.survey_after(it.entries.size - 1).is_complete()
}

test "a saved cable reads back, unless it has been edited to break a rule" {
  saved = json.encode(signed_cable())
  expect json.try_decode<Cable>(saved) == signed_cable()
  edited = each(
    saved.replace(`"Ben"`, `"ana"`),
    saved.replace(`"Cy"`, `"Ben"`),
    saved.replace(`"length":500`, `"length":900`),
    saved.replace(`"wire":2`, `"wire":3`),
    saved.replace(`"reopened":[0,1]`, `"reopened":[1]`),
  )
  expect json.try_decode<Cable>(edited) is none
}

test "a cable continues only a copy whose whole log it has" {
  var other = repaired_swap()
  expect signed_cable().continues(other) and not other.continues(signed_cable())
  other.record_test(2, found_at(""), by("Ana"))
  expect not signed_cable().continues(other)
  expect not signed_cable().continues(cable_to("B1 B2 B3"))
}

test "each entry is logged with the name and the note that were given" {
  var it = cable_to("B1")
  it.record_test(0, found_at(""), by("Ana"), note: "No tone")
  it.record_repair([0], by("Ben"), "Spliced")
  it.correct_limits(Limits { ..usual_limits, length: 510 }, by("Di"), "The splice added some")
  it.record_test(0, found_at("B1"), by("Ed"))
  it.sign(by("Cy"))
  expect it.entries.map(entry => "{entry.stamp.by.name}: {entry.note}")
    == ["Ana: No tone", "Ben: Spliced", "Di: The splice added some", "Ed: ", "Cy: "]
}
