import ./helpers { continuity_at, found_at, insulated }

const filled = Sheet { found: "B1", resistance: "10", to_ground: "900", to_wires: "800" }

test "terminals can be typed in any order, with or without their row" {
  found = each("B1, B2", "2 1", "b2+1", "1,2,1")
  expect Sheet { ..filled, found }.read("B") == found_at("B1 B2")
}

test "a bare number beside another row's terminal is refused, since its row is in doubt" {
  expect Sheet { ..filled, found: "TB2 14" }.read("TB2") fails Field.found
  expect Sheet { ..filled, found: "C5, 6" }.read("B") fails Field.found
  expect Sheet { ..filled, found: "B5 6" }.read("B") == found_at("B5 B6")
  expect Sheet { ..filled, found: "C5, B6" }.read("B") == found_at("B6 C5")
}

test "a terminal that the schedule would take is recorded as that terminal, or refused" (
  number: terminal.Number,
) {
  row: Row = each("B", "C", "TB2", "TB3")
  usual_row: Row = each("B", "TB2")
  typed = "{row}{each("-", "/", ".", " ", " - ")}{number}"
  measured = Sheet { ..filled, found: typed }.reading(usual_row) else return
  expect measured.continuity?.found == [Terminal { row, number }]
}

test "a broken wire has to be said, and then has no resistance" {
  expect Sheet { ..filled, found: " None " }.read("B") == found_at("")
  expect Sheet { ..filled, found: each("", ",", "B", "B1 oops") }.read("B") fails Field.found
}

test "a number may have a point or a comma" {
  expect Sheet { ..filled, resistance: each("0.5", " 0,50 ", ".5") }.read(
    "B"
  ).continuity?.resistance == 0.50
}

test "a number that's missing, negative or in doubt is refused" {
  typed = each("", ".", "-1", "1,000", "1.000", "ten", "1e3", ">", ">>5", "99999999999999999999")
  expect Sheet { ..filled, resistance: typed }.read("B") fails Field.resistance
  expect Sheet { ..filled, to_ground: typed }.read("B") fails Field.to_ground
  expect Sheet { ..filled, to_wires: typed }.read("B") fails Field.to_wires
}

test "only the chosen part is read, and half of it is refused" {
  expect Sheet { ..filled, to_ground: "oops" }.read("B", choice: :continuity) == continuity_at("B1")
  expect Sheet { ..filled, found: each("", "none") }.read("B", choice: :insulation) == insulated()
  expect Sheet { ..filled, resistance: "" }.read("B", choice: :continuity) fails Field.resistance
  expect Sheet { ..filled, to_wires: "" }.read("B", choice: :insulation) fails Field.to_wires
}

test "only insulation can be off the scale" {
  off_scale = Insulation { megohms: 999, is_off_scale: true }
  expect Sheet { ..filled, to_wires: "> 999" }.read("B").insulation?.to_wires == off_scale
  expect Sheet { ..filled, resistance: ">10" }.read("B") fails Field.resistance
}

test "a reading that's written out reads back" (path: ContinuityPart, insulation: InsulationPart) {
  in_order = ContinuityPart { ..path, found: terminal.in_order(path.found) }
  expect Sheet {}.filled_with(Reading { continuity: path, insulation }).read("")
    == Reading { continuity: in_order, insulation }
}
