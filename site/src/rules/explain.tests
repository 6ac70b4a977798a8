import ./helpers { evidence_of, found_at, surveyed }
import ./reading { Reading }

fn said_of(now: Survey) -> List<Text> {
  diagnosis.findings(now).map(finding => "{title(now, finding)}: {detail(now, finding)}")
}

fn said(found: [Str]) -> Text {
  far_names = List.filled_by(found.size, wire => "B{wire + 1}").join(" ")
  said_of(surveyed(far_names, found)).join("\n")
}

fn said_of_one(measured: Reading) -> Text {
  said_of(Survey { ..surveyed("B1", ["?"]), evidence: [evidence_of(measured)] }).join("\n")
}

test "a misplaced wire points to the next one to test" {
  start = "Wire 1 is on the wrong terminal: Wire 1 comes out at"
  expect said(["B2", "?"])
    == "{start} B2 instead of B1. Test wire 2 next, to see whether they're swapped."
  expect said(["B9", "?"]) == "{start} B9 instead of B1."
}

test "swaps name their wires" {
  expect said(["B2", "B1"])
    == "Wires 1 and 2 are swapped: Wire 1 comes out at B2 instead of B1. Wire 2 comes out at B1 instead of B2."
  expect said(["B3", "B4", "B1", "B2"])
    == "Two pairs are swapped: Wires 1 and 2 have changed places with 3 and 4."
}

test "a shift says which way it goes, and where a wire has wrapped round" {
  expect said(["B2", "B3", "B1"])
    == "Row B is shifted by one terminal: Wires 1 and 2 are each one number higher than they should be. Wire 3 comes out at B1 instead of B3."
  expect said(["B0", "B1", "B3"])
    == "Part of row B is shifted by one terminal: Wires 1 and 2 are each one number lower than they should be. Wire 1 comes out at B0 instead of B1."
}

test "wires on one terminal, and wires that touch" {
  expect said(["B1", "B1"])
    == "B1 has 2 wires on it: It's meant for wire 1, which is on hold until wire 2 can be cleared from it."
  expect said(["B1 B2", "B1 B2"]).starts_with("Wires 1 and 2 are touching: B1 and B2 are joined.")
}

test "a stray on a shared terminal is counted with all of the wires that belong there" {
  expect said_of(surveyed("D1 D1 B1", ["D1", "D1", "D1"]))[0].starts_with("D1 has 3 wires on it")
}

table Place | far: Str {
  first     | "B1"
  second    | "B2"
  third     | "B3"
}

test "the count on a terminal is of the wires that were found there" (drawn: List<(Place, Place)>) {
  now = surveyed(drawn.map(wire => wire.0.far).join(" "), drawn.map(wire => wire.1.far))
  for finding in diagnosis.findings(now).filter(it => it.cause == :doubled) {
    place = drawn[finding.wires[0]].0
    expect title(now, finding)
      == "{place.far} has {drawn.count(wire => wire.1 == place)} wires on it"
  }
}

test "a resistance is given as the length that it would suit" {
  expect said_of_one(found_at("B1", ohms: 25)).starts_with(
    "Wire 1 has too much resistance: 25.00 Ω would suit 1,250 m of cable, and this one is 500 m."
  )
  expect said_of_one(found_at("B1", ohms: 2))
    .starts_with("Wire 1 has too little resistance: 2.00 Ω would suit 100 m")
}

test "a leak says where to, and names the limit" {
  expect said_of_one(found_at("B1", to_ground: 2))
    .starts_with("Wire 1 leaks to ground: The insulation is under the limit of 100 MΩ.")
  expect said_of_one(found_at("B1", to_wires: 2)).starts_with("Wire 1 leaks to another wire:")
}
