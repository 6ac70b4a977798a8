import ./helpers { at, found_at, usual_limits }

fn faults_of(reading: Reading) -> List<Fault> { reading.faults(at("B1"), usual_limits) }

test "a wire has to come out at its own terminal, and only there" {
  expect faults_of(found_at("B1")).is_empty()
  expect faults_of(found_at("")) == [:broken]
  expect faults_of(found_at("B2")) == [:misplaced]
  expect faults_of(found_at("B1 B2")) == [:touching]
  expect faults_of(found_at("B2 B3")) == [:misplaced, :touching]
}

test "a reading that's on a limit passes, and one just past it doesn't" {
  expect faults_of(found_at("B1", ohms: 8.80, to_ground: 100, to_wires: 100)).is_empty()
  expect faults_of(found_at("B1", ohms: 11.20)).is_empty()
  expect faults_of(found_at("B1", ohms: 8.79)) == [:low_resistance]
  expect faults_of(found_at("B1", ohms: 11.21)) == [:high_resistance]
  expect faults_of(found_at("B1", to_ground: 99.99)) == [:leaks_to_ground]
  expect faults_of(found_at("B1", to_wires: 99.99)) == [:leaks_to_wires]
}

test "a meter whose scale ends below the limit can't show a pass" {
  to_ground = Insulation { megohms: 50, is_off_scale: true }
  expect faults_of(Reading { ..found_at("B1"), to_ground }) == [:out_of_range]
}
