// Correcting a misspelled name.
import json
import ./authors
import ./cable { Cable, Refusal }
import ./certificate
import ./helpers {
  Check, by, cable_to, found_at, linked_by, make, mend, mended_by, named, respell, retest,
  set_length,
}
import ./history

fn shown(it: Cable) -> List<Text> { history.lines(it).map(line => line.stamp.by.name) }

fn offered(it: Cable) -> List<Text> { authors.all_shown(it.entries).map(who => who.name) }

test "a correction reaches each kind of earlier entry, under just that spelling" {
  var it = cable_to("B1 B2")
  it.record_test(0, found_at("B1"), by("Ana Riuz"), note: "Ana Riuz held the lead")
  set_length(edit it, 510, "Ana Riuz")
  it.record_test(1, found_at("B2"), by("ana riuz"))
  it.sign(by("Ana Riuz"))
  respell(edit it, "ana riuz", "Di Wu", name: "Ana Riuz")
  it.record_repair([0], by("Ana Riuz"), "Spliced")
  before = copy it
  respell(edit it, "Ana Riuz", "Ana Ruiz")
  expect shown(it)
    == ["Ana Ruiz", "Ana Ruiz", "Di Wu", "Ana Ruiz", "Ana Ruiz", "Ana Ruiz", "Cy Tran"]
  expect offered(it) == ["Di Wu", "Ana Ruiz", "Cy Tran"]
  expect it.entries[..6] == before.entries and it.survey() == before.survey()
  expect certificate.story(it) == certificate.story(before) + [6]
  expect json.try_decode<Cable>(json.encode(it)) == it
}

test "a correction's own name is left as it was typed, and a correction can be reversed" {
  var it = cable_to("B1")
  it.record_test(0, found_at("B1"), by("ana"))
  respell(edit it, "ana", "Ana", name: "ana")
  expect shown(it) == ["Ana", "ana"] and offered(it) == ["Ana", "ana"]
  respell(edit it, "Ana", "ana")
  expect shown(it) == ["ana", "ana", "Cy Tran"] and offered(it) == ["ana", "Cy Tran"]
}

test "a correction needs a spelling that the log still shows, a different one, and a reason" {
  var it = cable_to("B1")
  expect respell(edit it, "Ana Riuz", "Ana Ruiz") fails Refusal.no_such_name
  it.record_test(0, found_at("B1"), by("Ana Riuz"))
  expect respell(edit it, "ana riuz", "Ana Ruiz") fails Refusal.no_such_name
  expect respell(edit it, "Ana Riuz", " Ana Riuz ") fails Refusal.same_spelling
  expect respell(edit it, "Ana Riuz", "Ana Ruiz", why: " ") fails Refusal.why_respelled
  respell(edit it, "Ana Riuz", "Ana Ruiz")
  expect respell(edit it, "Ana Riuz", "Ana Ruis") fails Refusal.no_such_name
  expect it.entries.size == 2
}

test "a repairer is barred under every spelling that the repair has had" {
  var it = mended_by(["Ben Okafro"])
  respell(edit it, "Ben Okafro", "Ben Okafor", name: "Ben Okafor")
  respell(edit it, "Ben Okafor", "Ed Ng", name: "Ben Okafor")
  expect authors.repairers(it.entries) == [named("Ed Ng")]
  check = each(Check.all)
  for name in ["Ben Okafro", "Benjamin Okafor", "Ed Ng"] {
    expect make(edit it, check, name) fails Refusal.own_repair | Refusal.own_limits
  }

  make(edit it, check, "Ana Ruiz")
}

test "no correction shows a repairer checking their own work, whichever of the names it's of" {
  var it = mended_by(["Ben Okafro"])
  make(edit it, each(Check.all), "Ben Okafor")

  // It makes no difference that someone else has tested the wire since.
  retest(edit it, 0, found_at("B1"), "Di Wu")
  before = copy it
  for (wrong, right) in [
    ("Ben Okafro", "Ben Okafor"),
    ("Ben Okafro", "Benjamin Okafor"),
    ("Ben Okafor", "Ben Okafro"),
    ("Di Wu", "B.O."),
  ] {
    expect respell(edit it, wrong, right) fails Refusal.own_check
  }

  expect it == before
}

test "nor can two corrections, with one of the names moved out of the way first" {
  var it = mended_by(["Ben Okafro"])
  make(edit it, each(Check.all), "Ben Okafor")
  (first, second) = each(("Ben Okafro", "Ben Okafor"), ("Ben Okafor", "Ben Okafro"))
  respell(edit it, first, "Ed Ng")
  expect respell(edit it, second, first) fails Refusal.own_check
}

test "what a repairer did before the repair, or to another wire, can be put under their name" {
  var it = cable_to("B1 B2")
  for wire in 0..2 {
    it.record_test(wire, found_at("B{wire + 1}"), by("Ben Okafro"))
  }

  for check in [Check.limits, Check.signature] { make(edit it, check, "Ben Okafro") }
  it.record_repair([0], by("Ben Okafor"), "Spliced")
  it.record_test(1, found_at("B2"), by("Ben Okafro"))
  respell(edit it, "Ben Okafro", "Ben Okafor")
  expect offered(it) == ["Ben Okafor", "Cy Tran"]
  expect json.try_decode<Cable>(json.encode(it)) == it
}

test "a repair under one linked spelling bars the others, however loosely each is typed" {
  var it = linked_by("Ben Okafro", "Ben Okafor")
  (right, wrong) = (each("Ben Okafor", "Benjamin Okafor"), each("Ben Okafro", "okafro, b."))
  (repairer, checker) = each((right, wrong), (wrong, right))
  mend(edit it, [repairer])
  check = each(Check.all)
  expect make(edit it, check, checker) fails Refusal.own_repair | Refusal.own_limits
  make(edit it, check, "Ana Okafor")
}

test "two spellings are linked through a third, even if its capitals differ" {
  var it = linked_by("Ben Okafro", "Ben Okafor")
  it.record_test(0, found_at("B1"), by("Ben Okefor"))
  respell(edit it, "Ben Okefor", each("Ben Okafor", "ben okafor"))
  mend(edit it, ["Ben Okefor"])
  expect make(edit it, each(Check.all), "Ben Okafro") fails Refusal.own_repair | Refusal.own_limits
}

test "filling out a short name doesn't make one person of the others who share it" {
  var it = linked_by("Ben", "Ben Okafor")
  mend(edit it, ["Ben Smith"])
  expect make(edit it, each(Check.all), "Ben Jones") succeeds
}

test "a correction is refused if it links a repair to a check, though it's of neither's name" {
  var it = linked_by("Ben Okafro", "Ben Okafor")
  mend(edit it, ["Ben Okefor"])
  make(edit it, each(Check.all), "Ben Okafro")
  retest(edit it, 0, found_at("B1"), "Di Wu")
  before = copy it
  expect respell(edit it, "Ben Okafor", "Ben Okefor") fails Refusal.own_check
  expect it == before
}
