// Explains failed readings by what's likely to be wrong in the cable. A diagnosis only advises. It
// has no say in whether a wire is accepted.
import ./limits { Hundredths, Limits, Meters, Ohms }
import ./placement
import ./reading { Fault }
import ./survey { Survey }

pub type Cause =
  // The wires are one pair and then the other.
  | crossed_pairs
  | swapped
  // `steps` is 1 toward the higher numbers, or -1 toward the lower.
  | shifted(steps: Int, is_whole_row: Bool)
  // The first wire belongs on the terminal, and the rest don't.
  | doubled
  | misplaced
  | touching
  | broken
  | wrong_length(Meters)
  | high_resistance
  | low_resistance
  | leaks_to_ground
  | leaks_to_wires

pub data Finding { cause: Cause, wires: List<Size> }

// A single wire that's out could be anything, and two could be chance.
const least_wires_for_length = 3

pub fn findings(now: Survey) -> List<Finding> {
  touches = touching_groups(now)
  placement.findings(now, touches)
    + touches
    + one_for_each(wires_with(now, :broken), :broken)
    + resistance_findings(now)
    + one_for_each(wires_with(now, :leaks_to_ground), :leaks_to_ground)
    + leaks_between_wires(now, touches)
}

pub fn involves(found: [Finding], wire: Size) -> Bool {
  found.any(finding => finding.wires.has(wire))
}

pub fn one_for_each(wires: [Size], cause: Cause) -> List<Finding> {
  wires.map(wire => Finding { cause, wires: [wire] })
}

fn wires_with(now: Survey, fault: Fault) -> List<Size> {
  now.schedule.positions().filter(wire => now.faults(wire).has(fault))
}

// Gathers the wires that share their terminals with one that comes out at several.
pub fn touching_groups(now: Survey) -> List<Finding> {
  var groups = List<Finding>()
  for wire in wires_with(now, :touching) {
    var joined = now.schedule.positions().filter(other => is_joined(now, wire, other))
    overlapping = groups.filter(group => group.wires.any(other => joined.has(other)))
    groups.retain(group => not overlapping.has(group))
    joined =
      now.schedule.positions().filter(other => joined.has(other) or involves(overlapping, other))
    groups.push(Finding { cause: :touching, wires: joined })
  }

  groups
}

// A wire that hasn't been measured is taken to be where the schedule has it. One that has passed
// on a shared terminal isn't to blame for its neighbor.
fn is_joined(now: Survey, wire: Size, other: Size) -> Bool {
  measured = now.reading(other) else return now.is_found_at(wire, now.intended(other))
  measured.found.any(far => now.is_found_at(wire, far)) and now.standing(other) != :accepted
}

// Touching wires are bound to leak to each other, so that isn't reported again.
fn leaks_between_wires(now: Survey, touches: [Finding]) -> List<Finding> {
  wires = wires_with(now, :leaks_to_wires).filter(wire => not involves(touches, wire))
  if wires.is_empty() { [] } else { [Finding { cause: :leaks_to_wires, wires }] }
}

// Touching wires carry the current side by side, so their resistance says little.
fn resistance_findings(now: Survey) -> List<Finding> {
  apart = now.schedule.positions().filter(wire => now.reading(wire)?.found.size == 1)
  high = wires_with(now, :high_resistance).filter(wire => apart.has(wire))
  low = wires_with(now, :low_resistance).filter(wire => apart.has(wire))
  readings = apart.filter_map(wire => (try now.reading(wire)).resistance)

  if (high == apart or low == apart) and length_that_suits(readings, now.limits) is some(length) {
    return [Finding { cause: :wrong_length(length), wires: apart }]
  }

  one_for_each(high, :high_resistance) + one_for_each(low, :low_resistance)
}

// Returns a length at which all of these readings would pass, if their average gives one.
fn length_that_suits(readings: [Ohms], limits: Limits) -> Meters? {
  if readings.size < least_wires_for_length { return none }
  average = Hundredths.units(readings.sum(ohms => ohms.units) / readings.size)
  length = try Meters.of(limits.length_for(average))
  band = Limits { ..limits, length }.band()
  if readings.all(ohms => band.low <= ohms <= band.high) { length } else { none }
}
