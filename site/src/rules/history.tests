import ./helpers { by, cable_to, continuity_at, found_at, insulated, retest, set_length }

fn told_in(it: Cable) -> List<Text> { lines(it).map(said => "{said.title} | {said.detail}") }

test "a repair is told with the fault that it was for" {
  var it = cable_to("B1 B2 B3")
  it.record_test(0, found_at("B2"), by("Ana"))
  it.record_test(1, found_at("B1", ohms: 12), by("Ana"))
  it.record_test(2, found_at(""), by("Ana"))
  it.record_repair([0], by("Ben"), "Swapped back")
  retest(edit it, 0, found_at("B1"), "Ana")
  insulation = "Insulation: 900 MΩ to ground, 800 MΩ to other wires."
  expect told_in(it) == [
    "Wire 1 failed: wrong terminal | Continuity: at B2, 10.00 Ω. {insulation}",
    "Wire 2 failed: wrong terminal, resistance high | Continuity: at B1, 12.00 Ω. {insulation}",
    "Wire 3 failed: no continuity | Continuity: open circuit. {insulation}",
    "Repaired wire 1 | Wires 1 and 2 are swapped. Reopened wires 1 and 2.",
    "Wire 1 passed a retest | Continuity: at B1, 10.00 Ω. {insulation}",
  ]
}

test "a fault is still a fault after the limits have been eased" {
  var it = cable_to("B1")
  it.record_test(0, found_at("B1", ohms: 12), by("Ana"))
  set_length(edit it, 600, "Ana")
  it.sign(by("Ana"))
  expect lines(it).map(said => said.kind) == [:fault, :limits_correction, :signature]
  expect lines(it)[1].detail
    == "From 500 m at 20 Ω/km, 8.80 to 11.20 Ω, 100 MΩ or more at 500 V. To 600 m at 20 Ω/km, 10.60 to 13.40 Ω, 100 MΩ or more at 500 V."

  it.record_repair([0], by("Ben"), "Moved the case")
  expect lines(it)[2].title == "Signed, and later reopened"
}

test "an entry names its part, whose first test isn't a retest unless a repair came before it" {
  var it = cable_to("B1 B2 B3")
  it.record_test(0, continuity_at("B1"), by("Ana"))
  it.record_test(0, insulated(to_ground: 20), by("Ana"))
  it.record_test(0, continuity_at(""), by("Ana"))
  it.record_test(1, insulated(), by("Ana"))
  it.record_test(1, found_at("B2"), by("Ana"))
  it.record_repair([2], by("Ben"), "Spliced")
  retest(edit it, 2, insulated(), "Ana")
  good = "Insulation: 900 MΩ to ground, 800 MΩ to other wires."
  expect told_in(it) == [
    "Wire 1 passed continuity | Continuity: at B1, 10.00 Ω.",
    "Wire 1 failed insulation: leaks to ground | Insulation: 20 MΩ to ground, 800 MΩ to other wires.",
    "Wire 1 failed a retest of continuity: no continuity | Continuity: open circuit.",
    "Wire 2 passed insulation | {good}",
    "Wire 2 passed (insulation retested) | Continuity: at B2, 10.00 Ω. {good}",
    "Repaired wire 3 | Reopened wire 3.",
    "Wire 3 passed a retest of insulation | {good}",
  ]
}
