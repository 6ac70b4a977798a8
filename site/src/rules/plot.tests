import ./helpers { surveyed }

test "each wire is drawn to where it was found, and a spare terminal gets a pin" {
  drawn = Plot(surveyed("B2 B1 C1", ["B1", "B3 C1", "?"]))
  pins = drawn.far.map(pin => "{pin.terminal.name()} {pin.y} {pin.is_spare}")
  expect pins == ["B1 18 false", "B2 54 false", "B3 90 true", "C1 126 false"]
  expect drawn.height == 144
  expect drawn.lanes.map(lane => lane.y) == [18, 54, 90]
  expect drawn.lanes.map(lane => lane.intended_y) == [54, 18, 126]
  expect drawn.lanes.map(lane => lane.found_ys) == [[18], [90, 126], []]
  expect drawn.contacts == [[54, 90]]
}

test "wires on a shared terminal meet at one pin" {
  drawn = Plot(surveyed("B1 B1", ["B1", "B1"]))
  expect drawn.far.map(pin => (pin.y, pin.is_shared)) == [(18, true)]
}

test "an empty schedule draws nothing" { expect Plot(surveyed("", [])).height == 0 }
