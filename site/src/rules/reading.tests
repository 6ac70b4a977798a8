import ./helpers { at, continuity_at, found_at, insulated, usual_limits }

fn faults_of(reading: Reading) -> List<Fault> { reading.faults(at("B1"), usual_limits) }

test "a wire has to come out at its own terminal, and only there" {
  expect faults_of(found_at("B1")).is_empty()
  expect faults_of(found_at("")) == [:broken]
  expect faults_of(found_at("B2")) == [:misplaced]
  expect faults_of(found_at("B1 B2")) == [:touching]
  expect faults_of(found_at("B2 B3")) == [:misplaced, :touching]
}

test "a reading that's on a limit passes, and one just past it doesn't" {
  expect faults_of(found_at("B1", ohms: 8.80, to_ground: 100, to_wires: 100)).is_empty()
  expect faults_of(found_at("B1", ohms: 11.20)).is_empty()
  expect faults_of(found_at("B1", ohms: 8.79)) == [:low_resistance]
  expect faults_of(found_at("B1", ohms: 11.21)) == [:high_resistance]
  expect faults_of(found_at("B1", to_ground: 99.99)) == [:leaks_to_ground]
  expect faults_of(found_at("B1", to_wires: 99.99)) == [:leaks_to_wires]
}

test "a meter whose scale ends below the limit can't show a pass" {
  to_ground = Insulation { megohms: 50, is_off_scale: true }
  insulation = InsulationPart { to_ground, to_wires: Insulation { megohms: 800 } }
  expect faults_of(Reading { ..found_at("B1"), insulation }) == [:out_of_range]
}

test "a reading is only faulted for the part that it has" {
  expect faults_of(continuity_at("B1")).is_empty() and faults_of(insulated()).is_empty()
  expect faults_of(continuity_at("")) == [:broken]
  expect faults_of(insulated(to_wires: 99)) == [:leaks_to_wires]
}

test "a saved reading reads back with the parts that it had" (measured: Reading) {
  expect json.try_decode<Reading>(json.encode(measured)) == measured
}

test "a saved reading can't have half of a part, or none" {
  (found, values) = (`"found":[{"row":"B","number":1}]`, `"to_ground":{"megohms":900}`)
  (path, insulation) = (`"found":[]`, values + `,"to_wires":{"megohms":800}`)
  expect json.try_decode<Reading>("\{{path},{insulation}}") == found_at("")
  fields = each(
    "",
    found,
    values,
    "{found},{insulation}",
    "{path},{values}",
    `"resistance":10,` + insulation,
    `"resistance":10,` + path,
  )
  expect json.try_decode<Reading>("\{{fields}}") is none
}
