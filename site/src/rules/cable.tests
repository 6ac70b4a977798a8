import ./diagnosis
import ./explain
import ./helpers {
  by, cable_to, continuity_at, found_at, insulated, named, repaired_swap, retest, schedule_to,
  set_length, set_volts, sign_as, signed_cable, usual_limits, word_of,
}
import ./survey { Standing }

test "a repair reopens the wires that it touched" {
  expect repaired_swap().survey().standings() == [:reopened, :reopened, :accepted]
}

// Wires 1 and 2 are each one terminal along, so wire 2 is on wire 3's. Moving wire 1 wipes out wire
// 2's reading, and Cy then passes wire 3, with wire 2 still on its terminal.
test "moving a wire reopens the one whose terminal it was on, though its reading has been wiped" {
  var it = cable_to("B1 B2 B3")
  for wire, far in ["B2", "B3", "B3"] { it.record_test(wire, found_at(far), by("Ana")) }
  it.record_repair([0], by("Ben"), "Moved it to B1")
  retest(edit it, 2, found_at("B3"), "Cy")
  it.record_repair([1], by("Cy"), "Moved it off B3")
  expect it.survey().standings() == [:reopened, :reopened, :reopened]
  expect retest(edit it, 2, found_at("B3"), "Cy") fails Refusal.own_repair
}

test "a wire that has lost continuity is where it was last found, until it's found elsewhere" {
  (later, neighbor) = each(("", Standing.reopened), ("B9", Standing.accepted))
  var it = cable_to("B1 B2")
  it.record_test(1, found_at("B2"), by("Ana"))
  for far in ["B2", later] { it.record_test(0, found_at(far), by("Ana")) }
  it.record_repair([0], by("Ben"), "Terminated it again")
  expect it.survey().standings() == [:reopened, neighbor]
}

test "a confirmation is one person's, and has to cover each repairer of the wire" {
  var it = repaired_swap()
  earlier = word_of("Ana", it)
  expect it.record_test(0, found_at("B1"), by("Di"), confirmed: earlier) fails Refusal.unconfirmed
  it.record_repair([1], by("Cy"), "Tightened")
  expect it.record_test(1, found_at("B2"), by("Ana"), confirmed: earlier) fails Refusal.unconfirmed
  later = earlier.answered(named("Ana"), [named("Cy")], true)
  it.record_test(1, found_at("B2"), by("Ana"), confirmed: later)
}

test "a pass that follows a fail with no repair needs a reason" {
  var it = cable_to("B1")
  it.record_test(0, found_at(""), by("Ana"))
  it.record_test(0, found_at("B2"), by("Ana"))
  expect it.record_test(0, found_at("B1"), by("Ana"), note: " ") fails Refusal.needs_reason
  it.record_test(0, found_at("B1"), by("Ana"), note: "The probe had slipped")
  expect it.survey().is_complete() and it.entries.size == 3
}

test "a part that passes after failing needs a note, even beside another that fails" {
  (failed, again) = each(
    (continuity_at("B2"), found_at("B1", to_ground: 2)),
    (insulated(to_wires: 2), found_at("")),
    (found_at("B2"), continuity_at("B1")),
    (found_at("B1", to_ground: 2), insulated()),
  )
  var it = cable_to("B1")
  it.record_test(0, failed, by("Ana"))
  expect it.record_test(0, again, by("Ana")) fails Refusal.needs_reason
  it.record_test(0, again, by("Ana"), note: "The probe had slipped")
}

test "passing the other part needs no note, and clears nothing" {
  (failed, other) =
    each((continuity_at(""), insulated()), (insulated(to_wires: 2), continuity_at("B1")))
  var it = cable_to("B1")
  for measured in [failed, other] { it.record_test(0, measured, by("Ana")) }
  expect it.survey().standings() == [:failed]
  expect it.record_test(0, found_at("B1"), by("Ana")) fails Refusal.needs_reason
}

test "a repair reopens both parts, and each needs someone else and a confirmation" {
  (first, second) = each((continuity_at("B1"), insulated()), (insulated(), continuity_at("B1")))
  var it = repaired_swap()
  for (measured, standing) in [(first, Standing.reopened), (second, Standing.accepted)] {
    expect retest(edit it, 0, measured, "Ben") fails Refusal.own_repair
    expect it.record_test(0, measured, by("Ana")) fails Refusal.unconfirmed
    retest(edit it, 0, measured, "Ana")
    expect it.survey().standing(0) == standing
  }
}

test "signing takes a complete cable, and someone who made no repair" {
  var it = repaired_swap()
  expect it.sign(by("Cy")) fails Refusal.incomplete
  for wire, far in ["B1", "B2"] { retest(edit it, wire, found_at(far), "Ana") }
  expect it.sign(by("Ben")) fails Refusal.own_repair
  sign_as(edit it, "Ana")
  expect it.sign(by("Cy")) fails Refusal.signed
  expect it.set_details(Details { name: "Another" }) fails Refusal.signed
}

test "any later entry withdraws the signature" {
  var it = signed_cable()
  expect it.signer() == by("Cy")
  it.record_test(2, found_at("B3"), by("Ana"))
  expect it.signer() is none
}

test "testing waits for a sound schedule, and then locks it" {
  var it = cable_to("B1 B1")
  expect it.record_test(0, found_at("B1"), by("Ana")) fails Refusal.schedule_unready
  it.set_schedule(schedule_to("B1 B2"))
  expect it.record_test(2, found_at("B1"), by("Ana")) fails Refusal.no_such_wire
  it.record_test(0, found_at("B2"), by("Ana"))
  expect it.set_schedule(schedule_to("B2 B1")) fails Refusal.schedule_locked
}

test "limits only change with a reason once testing has begun" {
  var it = signed_cable()
  expect it.set_first_limits(Limits { ..usual_limits, length: 900 }) fails Refusal.needs_reason
  expect set_length(edit it, 900, "Ana", note: "") fails Refusal.needs_reason
  set_length(edit it, 900, "Ana")
  expect it.survey().standings() == [:failed, :failed, :failed] and it.signer() is none
  expect it.survey_after(it.entries.size - 1).is_complete()
}

test "a higher voltage needs no choice until there's an insulation result" {
  var it = cable_to("B1")
  it.record_repair([0], by("Ben"), "Spliced")
  set_volts(edit it, 900, none)
  retest(edit it, 0, continuity_at("B1"), "Ana")
  set_volts(edit it, 1000, none)
  retest(edit it, 0, found_at("B1"), "Ana")
  expect set_volts(edit it, 1001, none) fails Refusal.needs_choice
}

test "an outdated stray still holds a wire, and a later word on the setup brings no result back" {
  var it = cable_to("B1 B2 B3")
  for wire, far in ["B1", "B1", "B3"] { it.record_test(wire, found_at(far), by("Ana")) }
  set_volts(edit it, 1000, :requirement_changed)
  set_volts(edit it, 2500, :setup_was_wrong)
  now = it.survey()
  expect now.standings() == [:reopened, :failed, :reopened]
  expect now.due_wires(parts: [:insulation]) == [0, 1, 2]
    and now.due_wires(parts: [:continuity]).is_empty()
  expect explain.detail(now, diagnosis.findings(now)[0])
    == "It's meant for wire 1, which can't pass until wire 2 can be cleared from it."
  it.record_test(0, found_at("B1"), by("Ana"))
  expect it.survey().standings() == [:on_hold, :failed, :reopened]
}

test "a cable continues only a copy whose whole log it has" {
  var other = repaired_swap()
  expect signed_cable().continues(other) and not other.continues(signed_cable())
  other.record_test(2, found_at(""), by("Ana"))
  expect not signed_cable().continues(other)
  expect not signed_cable().continues(cable_to("B1 B2 B3"))
}

test "a cable is only behind a copy of itself" {
  var fresh = cable_to("B1 B2 B3")
  expect fresh.is_behind(signed_cable()) and not signed_cable().is_behind(fresh)
  expect not cable_to("B1 B2").is_behind(signed_cable())
  fresh.set_details(each(Details { name: "SC-2" }, Details { name: "SC-1", project: "Another" }))
  expect not fresh.is_behind(signed_cable())
}

test "each entry is logged with the name and the note that were given" {
  var it = cable_to("B1")
  it.record_test(0, found_at(""), by("Ana"), note: "No tone")
  it.record_repair([0], by("Ben"), "Spliced")
  set_length(edit it, 510, "Di", note: "The splice added some")
  retest(edit it, 0, found_at("B1"), "Ed")
  sign_as(edit it, "Cy")
  expect it.entries.map(entry => "{entry.stamp.by.name}: {entry.note}")
    == ["Ana: No tone", "Ben: Spliced", "Di: The splice added some", "Ed: ", "Cy: "]
}

test "a cable catches up with a copy that has gone further, and with no other" {
  var it = repaired_swap()
  practice = json.encode(signed_cable()).replace(`"is_practice":false`, `"is_practice":true`)
  expect it.catch_up(json.decode<Cable>(practice)) fails Refusal.different_log
  it.catch_up(signed_cable())
  expect it == signed_cable()
  expect it.catch_up(repaired_swap()) fails Refusal.different_log
}
