import ./helpers { evidence_of, found_at, surveyed, usual_limits, without_insulation }
import ./reading { Reading }

const longer = Limits { ..usual_limits, length: 900 }

fn finding(cause: Cause, wires: List<Size>) -> Finding { Finding { cause, wires } }

fn in_row(found: [Str]) -> List<Finding> {
  far_names = List.filled_by(found.size, wire => "B{wire + 1}").join(" ")
  findings(surveyed(far_names, found))
}

fn from_readings(readings: [Reading]) -> List<Finding> {
  var now = surveyed("B1 B2 B3", ["?", "?", "?"])
  for wire, measured in readings { now.evidence[wire] = evidence_of(measured) }
  findings(now)
}

test "sound and untested wires have no findings" { expect in_row(["B1", "?", "B3"]).is_empty() }

test "a swap needs both wires to have been tested" {
  expect in_row(["B3", "B2", "?"]) == [finding(:misplaced, [0])]
  expect in_row(["B3", "B2", "B1"]) == [finding(:swapped, [0, 2])]
}

test "two pairs that have changed places are one finding" {
  expect in_row(["B3", "B4", "B1", "B2"]) == [finding(:crossed_pairs, [0, 1, 2, 3])]
  expect in_row(["B2", "B1", "B4", "B3"]) == [finding(:swapped, [0, 1]), finding(:swapped, [2, 3])]
  expect in_row(["B1", "B4", "B5", "B2", "B3"])
    == [finding(:swapped, [1, 3]), finding(:swapped, [2, 4])]
}

test "a row can be shifted either way, in whole or in part" {
  expect in_row(["B2", "B3", "B4"]) == [finding(:shifted(1, true), [0, 1, 2])]
  expect in_row(["B0", "B1", "B2"]) == [finding(:shifted(-1, true), [0, 1, 2])]
  expect in_row(["B1", "B3", "B4"]) == [finding(:shifted(1, false), [1, 2])]
}

test "a shift takes in a wire that has wrapped round to the empty terminal" {
  expect in_row(["B2", "B3", "B1"]) == [finding(:shifted(1, true), [0, 1, 2])]
  expect in_row(["B4", "B1", "B2", "B3"]) == [finding(:shifted(-1, true), [0, 1, 2, 3])]
}

test "a shift goes on past a broken wire, but not past a good one or on to another row" {
  expect in_row(["B2", "", "B4"]) == [finding(:shifted(1, false), [0, 2]), finding(:broken, [1])]
  strays = [finding(:misplaced, [0]), finding(:misplaced, [2])]
  expect findings(surveyed("B1 B3 B4", ["B2", "B3", "B5"])) == strays
  expect findings(surveyed("B1 D1 C2", ["B2", "?", "C3"])) == strays
}

test "two wires of a shared terminal aren't a row" {
  expect findings(surveyed("B1 B1", ["B2", "B2"])).all(found => found.cause == :misplaced)
}

test "a wire on another's terminal explains why that one is on hold" {
  expect in_row(["B1", "B2", "B1"]) == [finding(:doubled, [0, 2])]
}

test "touching wires are gathered, even before they've all been tested" {
  expect in_row(["B1 B2", "?", "B3"]) == [finding(:touching, [0, 1])]
  expect in_row(["B1 B2", "B2 B3", "B3"]) == [finding(:touching, [0, 1, 2])]
  expect in_row(["B1 B3", "B2 B4", "B1 B3", "B2 B4"])
    == [finding(:touching, [0, 2]), finding(:touching, [1, 3])]
}

test "a good wire on a shared terminal isn't blamed for the one beside it" {
  expect findings(surveyed("B1 B1", ["B1", "B1 B2"])) == [finding(:touching, [1])]
}

test "touching wires aren't also reported for their resistance or their insulation" {
  touch = found_at("B1 B2", ohms: 5, to_wires: 0)
  expect from_readings([touch, touch]) == [finding(:touching, [0, 1])]
}

test "wires that leak to others are reported together, and leaks to ground one by one" {
  leaks = [found_at("B1", to_wires: 2), found_at("B2", to_ground: 1), found_at("B3", to_wires: 2)]
  expect from_readings(leaks) == [finding(:leaks_to_ground, [1]), finding(:leaks_to_wires, [0, 2])]
}

test "the length is doubted only if three or more wires agree, and none passes" {
  (a, b) = (found_at("B1", ohms: 15), found_at("B2", ohms: 15.20))
  high = [finding(:high_resistance, [0]), finding(:high_resistance, [1])]
  expect from_readings([a, b, found_at("B3", ohms: 15.40)])
    == [finding(:wrong_length(760), [0, 1, 2])]
  expect from_readings([a, b]) == high
  expect from_readings([a, b, found_at("B3")]) == high
  expect from_readings([a, b, found_at("B3", ohms: 40)]).size == 3
  expect from_readings([found_at("B1", ohms: 5)]) == [finding(:low_resistance, [0])]
}

test "continuity alone gives the same findings as it does with good insulation" {
  now = each(
    surveyed("B1 B2 B3", ["B2", "B1", ""]),
    surveyed("B1 B2 B3", ["B2", "B3", "B4"]),
    surveyed("B1 B2 B3", ["B1", "B1", "B3 B4"]),
    surveyed("B1 B1", ["B1", "B1 B2"]),
    Survey { ..surveyed("B1 B2", ["B1", "B2"]), limits: longer },
    Survey { ..surveyed("B1 B2 B3", ["B1", "B2", "B3"]), limits: longer },
  )
  expect not findings(now).is_empty() and findings(without_insulation(now)) == findings(now)
}

test "insulation alone shows leaks, and nothing about where a wire goes" {
  var now = surveyed("B1 B2 B3", ["?", "?", "B1"])
  now.evidence[0].insulation = evidence_of(found_at("B1")).insulation
  now.evidence[1].insulation = evidence_of(found_at("B2", to_ground: 2, to_wires: 2)).insulation
  expect findings(now)
    == [finding(:misplaced, [2]), finding(:leaks_to_ground, [1]), finding(:leaks_to_wires, [1])]
}

type Few = Int where 1 <= it <= 5

// These have few terminals, so that the wires often land on each other's.
test "each wire that isn't passing is explained, and none that passes is blamed" (
  wires: List<(Few, List<Few>?, Ohms)>,
) {
  far_names = wires.map(((far, _, _)) => "B{far}").join(" ")
  var now = surveyed(far_names, List<Str>.filled(wires.size, "?"))
  for wire, (_, found, ohms) in wires {
    numbers = Set.of(found else continue)
    names = [1, 2, 3, 4, 5].filter(number => numbers.has(number)).map(number => "B{number}")
    now.evidence[wire] =
      evidence_of(found_at(names.join(" "), ohms: if ohms < 100 { 10 } else { ohms }))
  }

  found = findings(now)
  for wire, standing in now.standings() {
    if standing is :failed | :on_hold { expect involves(found, wire) }
    if standing == :accepted { expect not involves(found, wire) }
  }
}
