// Correcting a misspelled name.
import json
import ./cable { Cable, Refusal }
import ./certificate
import ./helpers { by, cable_to, found_at, respell, set_length }
import ./history

fn in_history(it: Cable) -> List<Text> { history.lines(it).map(line => line.stamp.by.name) }

fn offered(it: Cable) -> List<Text> { all_shown(it.entries).map(who => who.name) }

test "a correction reaches each kind of earlier entry, under just that spelling" {
  var it = cable_to("B1 B2")
  it.record_test(0, found_at("B1"), by("Ana Riuz"), note: "Ana Riuz held the lead")
  set_length(edit it, 510, "Ana Riuz")
  it.record_test(1, found_at("B2"), by("ana riuz"))
  it.sign(by("Ana Riuz"))
  respell(edit it, "ana riuz", "Di Wu", name: "Ana Riuz")
  it.record_repair([0], by("Ana Riuz"), "Spliced")
  before = copy it
  respell(edit it, "Ana Riuz", "Ana Ruiz")
  expect in_history(it)
    == ["Ana Ruiz", "Ana Ruiz", "Di Wu", "Ana Ruiz", "Ana Ruiz", "Ana Ruiz", "Cy Tran"]
  expect offered(it) == ["Di Wu", "Ana Ruiz", "Cy Tran"]
  expect it.entries[..6] == before.entries and it.survey() == before.survey()
  expect certificate.story(it) == certificate.story(before) + [6]
  expect json.try_decode<Cable>(json.encode(it)) == it
}

test "a correction's own name is left as it was typed, and a correction can be reversed" {
  var it = cable_to("B1")
  it.record_test(0, found_at("B1"), by("ana"))
  respell(edit it, "ana", "Ana", name: "ana")
  expect in_history(it) == ["Ana", "ana"] and offered(it) == ["Ana", "ana"]
  respell(edit it, "Ana", "ana")
  expect in_history(it) == ["ana", "ana", "Cy Tran"] and offered(it) == ["ana", "Cy Tran"]
}

test "a correction needs a spelling that the log still shows, a different one, and a reason" {
  var it = cable_to("B1")
  expect respell(edit it, "Ana Riuz", "Ana Ruiz") fails Refusal.no_such_name
  it.record_test(0, found_at("B1"), by("Ana Riuz"))
  expect respell(edit it, "ana riuz", "Ana Ruiz") fails Refusal.no_such_name
  expect respell(edit it, "Ana Riuz", " Ana Riuz ") fails Refusal.same_spelling
  expect respell(edit it, "Ana Riuz", "Ana Ruiz", why: " ") fails Refusal.why_respelled
  respell(edit it, "Ana Riuz", "Ana Ruiz")
  expect respell(edit it, "Ana Riuz", "Ana Ruis") fails Refusal.no_such_name
  expect it.entries.size == 2
}
