// A made-up cable with hidden faults, and a meter that reads it, for trying the page out.
import ./cable { Cable, Details }
import ./confirmation { Confirmation }
import ./limits { Hundredths, Limits }
import ./log { Stamp }
import ./person { Person }
import ./reading { ContinuityPart, Insulation, InsulationPart, Part, Reading }
import ./schedule { Post, Schedule, Wire }
import ./terminal { Terminal }

pub const crew: List<Text> = ["Ana Ruiz", "Ben Okafor"]

const connections: List<(Text, Text)> = [
  ("Signal 4 red", "B1"),
  ("Signal 4 yellow", "B2"),
  ("Signal 4 green", "B3"),
  ("Signal 4 return", "B4"),
  ("Track 4T feed", "B5"),
  ("Track 4T return", "B6"),
  ("Crossing bell", "B7"),
  ("Case heater", "B8"),
  ("Switch 7 normal", "C1"),
  ("Switch 7 reverse", "C2"),
  ("Detect normal", "C3"),
  ("Detect reverse", "C4"),
  ("Common return", "D1"),
  ("Common return", "D1"),
]

// Each defect lasts until a repair has reopened all of its wires.
table Defect | wires: List<Size> {
  swap       | [0, 2]
  touch      | [4, 5]
  cut        | [6]
  bad_joint  | [7]
  shift      | [8, 9, 10, 11]
}

// The first of these is half of the swap, so the newcomer's first test reveals it.
const left_to_test: List<Size> = [2, 12, 13]

fn at(name: Str) -> Terminal { terminal.parse(name) else panic("{name} is a terminal") }

fn plan() -> Schedule {
  wires = List.filled_by(connections.size, wire => {
    (circuit, far) = connections[wire]
    Wire { label: "{wire + 1}", circuit, near: at("A{wire + 1}"), far: at(far) }
  })

  Schedule { wires, shared: [Post { end: :far, terminal: at("D1") }] }
}

fn untested() -> Cable {
  details = Details {
    name: "Practice cable 14C",
    project: "Millbrook Junction resignaling",
    near_end: "Signal house",
    far_end: "Case 4",
    instruments: "Practice meter",
  }

  limits = Limits {
    length: 620,
    ohms_per_km: 12.10,
    tolerance: 10,
    allowance: 0.20,
    least_insulation: 100,
    test_volts: 500,
  }

  Cable(details, limits, plan: plan(), is_practice: true)
}

// Returns the practice cable with most of its wires tested, a minute apart, up to `now`.
pub fn started(now: Moment) -> Cable {
  by = Person.named(crew[0]) else panic("the crew have names")
  var it = untested()
  for wire in 0..connections.size {
    if left_to_test.has(wire) { continue }
    stamp = Stamp { by: copy by, at: now - 1m * (connections.size - wire) }
    it.record_test(wire, meter(it, wire), stamp) catch _ { panic("a first test is allowed") }
  }

  it
}

// Tests every part that's due, or none of them if any is refused.
pub fn test_due_wires(edit it: Cable, stamp: Stamp, confirmed: Confirmation) {
  var tested = it
  now = it.survey()
  for wire in now.due_wires() {
    tested.record_test(wire, meter(it, wire, parts: now.due(wire)), stamp, confirmed: confirmed)
  }

  it = tested
}

// Returns what the meter shows for these parts of a wire, after the repairs that have been recorded
// so far.
pub fn meter(it: Cable, wire: Size, parts: [Part] = Part.all) -> Reading {
  require not parts.is_empty()

  intended = it.schedule.wires[wire].far
  var path = ContinuityPart { found: [intended], resistance: Hundredths.units(741 + wire * 7 % 23) }
  var values = InsulationPart {
    to_ground: Insulation { megohms: 999, is_off_scale: true },
    to_wires: Insulation { megohms: Hundredths.units((720 + wire * 37 % 200) * 100) },
  }

  match Defect.all.first_where(defect => defect.wires.has(wire) and not is_mended(it, defect)) {
    none => {}
    some(:swap) => path.found = [at(if wire == 0 { "B3" } else { "B1" })]
    some(:touch) =>
      (path.found, values.to_wires) = ([at("B5"), at("B6")], Insulation { megohms: 0 })
    some(:cut) => path = ContinuityPart { found: [], resistance: none }
    some(:bad_joint) => path.resistance = 11.84
    some(:shift) => path.found = [intended.along(1) else intended]
  }

  Reading {
    continuity: if parts.has(:continuity) { path } else { none },
    insulation: if parts.has(:insulation) { values } else { none },
  }
}

fn is_mended(it: Cable, defect: Defect) -> Bool {
  defect.wires.all(wire => it.entries.any(entry => entry.reopens(wire)))
}
