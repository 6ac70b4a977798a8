import json
import ./cable { Cable, Refusal }
import ./helpers {
  Check, by, cable_to, found_at, linked_by, make, mend, mended_by, named, repaired_swap, respell,
  retest, sign_as, signed_cable, usual_limits,
}
import ./limits { Limits }

test "a repairer can test other wires, but not the repaired ones" {
  var it = repaired_swap()
  expect it.record_test(each(0, 1), found_at("B1"), by(" BEN ")) fails Refusal.own_repair
  it.record_test(2, found_at("B3"), by("Ben"))
}

test "a repairer can't verify or sign under a shorter or a longer name" {
  (repairer, alias) = each(("Benjamin Okafor", "Ben Okafor"), ("Ben Okafor", "Benjamin Okafor"))
  var it = cable_to("B1")
  it.record_repair([0], by(repairer), "Spliced")
  expect retest(edit it, 0, found_at("B1"), alias) fails Refusal.own_repair
  retest(edit it, 0, found_at("B1"), "Ana Okafor")
  expect sign_as(edit it, alias) fails Refusal.own_repair
}

test "people with close names are told apart once each has a badge number" {
  var it = cable_to("B1")
  it.record_repair([0], by("Dan Smith 12"), "Spliced")
  expect retest(edit it, 0, found_at("B1"), "Daniela Smith") fails Refusal.own_repair
  retest(edit it, 0, found_at("B1"), "Daniela Smith 34")
}

test "a second repair doesn't let the first repairer verify the wire" {
  var it = repaired_swap()
  it.record_repair([0], by("Cy"), "Tightened")
  expect it.record_test(0, found_at("B1"), by(each("Ben", "Cy"))) fails Refusal.own_repair
}

test "a repairer can't correct the limits, even once the repair has been verified" {
  var it = each(repaired_swap(), signed_cable())
  longer = Limits { ..usual_limits, length: 510 }
  expect it.correct_limits(longer, by(each("Ben", "Benjamin")), "Measured") fails Refusal.own_limits
}

test "a repairer is barred under every spelling that the repair has had" {
  var it = mended_by(["Ben Okafro"])
  respell(edit it, "Ben Okafro", "Ben Okafor", name: "Ben Okafor")
  respell(edit it, "Ben Okafor", "Ed Ng", name: "Ben Okafor")
  expect authors.repairers(it.entries) == [named("Ed Ng")]
  check = each(Check.all)
  for name in ["Ben Okafro", "Benjamin Okafor", "Ed Ng"] {
    expect make(edit it, check, name) fails Refusal.own_repair | Refusal.own_limits
  }

  make(edit it, check, "Ana Ruiz")
}

test "no correction shows a repairer checking their own work, whichever of the names it's of" {
  var it = mended_by(["Ben Okafro"])
  make(edit it, each(Check.all), "Ben Okafor")

  // It makes no difference that someone else has tested the wire since.
  retest(edit it, 0, found_at("B1"), "Di Wu")
  before = copy it
  for (wrong, right) in [
    ("Ben Okafro", "Ben Okafor"),
    ("Ben Okafro", "Benjamin Okafor"),
    ("Ben Okafor", "Ben Okafro"),
    ("Di Wu", "B.O."),
  ] {
    expect respell(edit it, wrong, right) fails Refusal.own_check
  }

  expect it == before
}

test "nor can two corrections, with one of the names moved out of the way first" {
  var it = mended_by(["Ben Okafro"])
  make(edit it, each(Check.all), "Ben Okafor")
  (first, second) = each(("Ben Okafro", "Ben Okafor"), ("Ben Okafor", "Ben Okafro"))
  respell(edit it, first, "Ed Ng")
  expect respell(edit it, second, first) fails Refusal.own_check
}

test "what a repairer did before the repair, or to another wire, can be put under their name" {
  var it = cable_to("B1 B2")
  for wire in 0..2 {
    it.record_test(wire, found_at("B{wire + 1}"), by("Ben Okafro"))
  }

  for check in [Check.limits, Check.signature] { make(edit it, check, "Ben Okafro") }
  it.record_repair([0], by("Ben Okafor"), "Spliced")
  it.record_test(1, found_at("B2"), by("Ben Okafro"))
  respell(edit it, "Ben Okafro", "Ben Okafor")
  expect authors.all_shown(it.entries) == [named("Ben Okafor"), named("Cy Tran")]
  expect json.try_decode<Cable>(json.encode(it)) == it
}

test "a repair under one linked spelling bars the others, however loosely each is typed" {
  var it = linked_by("Ben Okafro", "Ben Okafor")
  (right, wrong) = (each("Ben Okafor", "Benjamin Okafor"), each("Ben Okafro", "okafro, b."))
  (repairer, checker) = each((right, wrong), (wrong, right))
  mend(edit it, [repairer])
  check = each(Check.all)
  expect make(edit it, check, checker) fails Refusal.own_repair | Refusal.own_limits
  make(edit it, check, "Ana Okafor")
}

test "two spellings are linked through a third, even if its capitals differ" {
  var it = linked_by("Ben Okafro", "Ben Okafor")
  it.record_test(0, found_at("B1"), by("Ben Okefor"))
  respell(edit it, "Ben Okefor", each("Ben Okafor", "ben okafor"))
  mend(edit it, ["Ben Okefor"])
  expect make(edit it, each(Check.all), "Ben Okafro") fails Refusal.own_repair | Refusal.own_limits
}

test "filling out a short name doesn't make one person of the others who share it" {
  var it = linked_by("Ben", "Ben Okafor")
  mend(edit it, ["Ben Smith"])
  expect make(edit it, each(Check.all), "Ben Jones") succeeds
}

test "a correction is refused if it links a repair to a check, though it's of neither's name" {
  var it = linked_by("Ben Okafro", "Ben Okafor")
  mend(edit it, ["Ben Okefor"])
  make(edit it, each(Check.all), "Ben Okafro")
  retest(edit it, 0, found_at("B1"), "Di Wu")
  before = copy it
  expect respell(edit it, "Ben Okafor", "Ben Okefor") fails Refusal.own_check
  expect it == before
}
