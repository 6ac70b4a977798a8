import ./helpers { continuity_at, found_at, insulated, schedule_to }

const filled = Sheet { found: "B1", resistance: "10", to_ground: "900", to_wires: "800" }
const to_b1 = schedule_to("B1")

test "terminals can be typed in any order, with or without their row" {
  found = each("B1, B2", "2 1", "b2+1", "1,2,1")
  expect Sheet { ..filled, found }.read(to_b1, 0) == found_at("B1 B2")
}

test "a bare number beside another row's terminal is refused, since its row is in doubt" {
  expect Sheet { ..filled, found: "TB2 14" }.read(schedule_to("TB2-1"), 0) fails Field.found
  expect Sheet { ..filled, found: "C5, 6" }.read(to_b1, 0) fails Field.found
  expect Sheet { ..filled, found: "B5 6" }.read(to_b1, 0) == found_at("B5 B6")
  expect Sheet { ..filled, found: "C5, B6" }.read(to_b1, 0) == found_at("B6 C5")
}

test "a bare number has no row if any far terminal has none, even one that isn't scheduled" {
  expect Sheet { ..filled, found: "C5, 6" }.read(schedule_to("B1 2"), 0) == found_at("6 C5")
}

test "a terminal that the schedule would take is recorded as that terminal, or refused" (
  number: terminal.Number,
) {
  row: Row = each("B", "C", "TB2", "TB3")
  plan = schedule_to(each("B1", "TB2-1"))
  typed = "{row}{each("-", "/", ".", " ", " - ")}{number}"
  measured = Sheet { ..filled, found: typed }.reading(plan, 0) else return
  expect measured.continuity?.found == [Terminal { row, number }]
}

// There are few of these, so that a schedule often has the same number on several rows.
table Far | typed: Str {
  bare_1  | "1"
  bare_2  | "2"
  b1      | "B1"
  b2      | "B2"
  e1      | "E1"
  tb2_1   | "TB2-1"
}

// Each has a wire's far terminal, and whether the tester finds continuity there.
type Landings = List<(Far, Bool)> where 1 <= it.size <= 5

test "on any wire, terminals typed as the schedule names them are recorded as just those" (
  landings: Landings,
) {
  plan = schedule_to(landings.map(landing => landing.0.typed).join(" "))
  named = plan.positions().filter(wire => landings[wire].1).map(wire => plan.wires[wire].far)
  if named.is_empty() { return }
  typed = Sheet { ..filled, found: named.map(far => far.name()).join(each(", ", " ", "+")) }
  for wire in plan.positions() {
    expect typed.read(plan, wire).continuity?.found == terminal.in_order(named)
  }
}

test "a broken wire has to be said, and then has no resistance" {
  expect Sheet { ..filled, found: " None " }.read(to_b1, 0) == found_at("")
  expect Sheet { ..filled, found: each("", ",", "B", "B1 oops") }.read(to_b1, 0) fails Field.found
}

test "a number may have a point or a comma" {
  expect Sheet { ..filled, resistance: each("0.5", " 0,50 ", ".5") }.read(
    to_b1,
    0,
  ).continuity?.resistance == 0.50
}

test "a number that's missing, negative or in doubt is refused" {
  typed = each("", ".", "-1", "1,000", "1.000", "ten", "1e3", ">", ">>5", "99999999999999999999")
  expect Sheet { ..filled, resistance: typed }.read(to_b1, 0) fails Field.resistance
  expect Sheet { ..filled, to_ground: typed }.read(to_b1, 0) fails Field.to_ground
  expect Sheet { ..filled, to_wires: typed }.read(to_b1, 0) fails Field.to_wires
}

test "only the chosen part is read, and half of it is refused" {
  expect Sheet { ..filled, to_ground: "oops" }.read(to_b1, 0, choice: :continuity)
    == continuity_at("B1")
  expect Sheet { ..filled, found: each("", "none") }.read(to_b1, 0, choice: :insulation)
    == insulated()
  expect Sheet { ..filled, resistance: "" }.read(
    to_b1,
    0,
    choice: :continuity,
  ) fails Field.resistance
  expect Sheet { ..filled, to_wires: "" }.read(to_b1, 0, choice: :insulation) fails Field.to_wires
}

test "only insulation can be off the scale" {
  off_scale = Insulation { megohms: 999, is_off_scale: true }
  expect Sheet { ..filled, to_wires: "> 999" }.read(to_b1, 0).insulation?.to_wires == off_scale
  expect Sheet { ..filled, resistance: ">10" }.read(to_b1, 0) fails Field.resistance
}

test "a reading that's written out reads back" (path: ContinuityPart, insulation: InsulationPart) {
  in_order = ContinuityPart { ..path, found: terminal.in_order(path.found) }
  expect Sheet {}.filled_with(Reading { continuity: path, insulation }).read(schedule_to("1"), 0)
    == Reading { continuity: in_order, insulation }
}
