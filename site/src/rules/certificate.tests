import ./helpers { by, cable_to, continuity_at, found_at, insulated, retest, sign_as }

test "only first-time passes and the signature are left out of the story" {
  var it = cable_to("B1 B2 B3 B4")
  it.record_test(0, found_at("B1"), by("Ana"))
  it.record_test(1, found_at(""), by("Ana"))
  it.record_test(2, found_at("B3"), by("Ana"))
  it.record_test(3, found_at("B4"), by("Ana"), note: "The label is faded")
  it.record_repair([1, 2], by("Ben"), "Spliced")
  retest(edit it, 1, found_at("B2"), "Ana")
  retest(edit it, 2, found_at("B3"), "Ana")
  sign_as(edit it, "Ana")
  expect story(it) == [1, 2, 3, 4, 5, 6]
}

test "a first pass of each part is left out, and an entry is told once any part of it is replaced" {
  var it = cable_to("B1 B2 B3")
  for wire, measured in [continuity_at("B1"), insulated(), found_at("B3")] {
    it.record_test(wire, measured, by("Ana"))
  }

  for wire, measured in [insulated(), continuity_at("B2")] {
    it.record_test(wire, measured, by("Cy"))
  }

  expect story(it).is_empty()
  it.record_test(2, each(insulated(), continuity_at("B3")), by("Cy"))
  expect story(it) == [2, 5]
}
