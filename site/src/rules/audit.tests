// What's turned away on loading. What must still open is in earlier_releases.tests.
import json
import ./cable { Cable }
import ./helpers {
  Check, by, cable_to, found_at, make, mended_by, respell, retest, set_length, signed_cable,
}

test "a saved cable reads back, unless it has been edited to break a rule" {
  saved = json.encode(signed_cable())
  expect json.try_decode<Cable>(saved) == signed_cable()
  edited = each(
    saved.replace(`"Ben"`, `"ana"`),
    saved.replace(`"Cy"`, `"Ben"`),
    saved.replace(`"length":500`, `"length":900`),
    saved.replace(`"wire":2`, `"wire":3`),
    saved.replace(`"reopened":[0,1]`, `"reopened":[1]`),
    saved.replace(`"found":[{"row":"B","number":3}],"resistance":10.00,`, ""),
  )
  expect json.try_decode<Cable>(edited) is none
}

// Wire 2 passes at B2, and wire 1 is then found there too, repaired and tested again.
fn repaired_beside_a_pass() -> Cable {
  var it = cable_to("B1 B2 B3")
  for wire in [1, 0] { it.record_test(wire, found_at("B2"), by("Ana")) }
  it.record_repair([0], by("Ben"), "Moved it")
  retest(edit it, 0, found_at("B1"), "Ana")
  it
}

test "a saved repair can't misstate what it reopened, or leave out what was done" {
  expect repaired_beside_a_pass().survey().standings() == [:accepted, :reopened, :untested]
  saved = json.encode(repaired_beside_a_pass())
  expect json.try_decode<Cable>(saved) == repaired_beside_a_pass()
  edited = each(
    saved.replace(`"reopened":[0,1]`, `"reopened":[0]`),
    saved.replace(`"reopened":[0,1]`, `"reopened":[0,1,2]`),
    saved.replace(`"worked_on":[0],"reopened":[0,1]`, `"worked_on":[],"reopened":[]`),
    saved.replace(`"worked_on":[0]`, `"worked_on":[3]`),
    saved.replace("Moved it", " "),
  )
  expect json.try_decode<Cable>(edited) is none
}

test "a saved signature has to have been earned, even if it has since been taken off" {
  var it = signed_cable()
  set_length(edit it, 500, "Ana", note: "Checked the drum")
  saved = json.encode(it)
  expect json.try_decode<Cable>(saved) == it
  edited = each(
    saved.replace(`"Cy"`, `"Ben"`),
    saved.replace(`"first_limits":{"length":500`, `"first_limits":{"length":900`),
    saved.replace("Checked the drum", ""),
  )
  expect json.try_decode<Cable>(edited) is none
}

test "a file whose correction couldn't have been entered is turned away" {
  var it = cable_to("B1")
  it.record_test(0, found_at("B1"), by("Ana Riuz"))
  respell(edit it, "Ana Riuz", "Ana Ruiz")
  (text, edited) = each(
    (`"Typo"`, `" "`),
    (`"right":"Ana Ruiz"`, `"right":"Ana Riuz"`),
    (`"right":"Ana Ruiz"`, `"right":"..."`),
    (`"wrong":"Ana Riuz"`, `"wrong":"Di Wu"`),
  )
  expect json.try_decode<Cable>(json.encode(it).replace(text, edited)) is none
}

test "a file is turned away if its corrections show a repair that its repairer verified" {
  var it = mended_by(["Ben Okafro"])
  check = each(Check.retest, Check.signature)
  is_checked_first = each(true, false)
  if is_checked_first { make(edit it, check, "Ana Ruiz") }
  respell(edit it, "Ben Okafro", "Ben Okafor")
  if not is_checked_first { make(edit it, check, "Ana Ruiz") }
  saved = json.encode(it)
  expect json.try_decode<Cable>(saved) == it
  expect json.try_decode<Cable>(saved.replace("Ana Ruiz", each("Ben Okafor", "Ben Okafro"))) is none
}
