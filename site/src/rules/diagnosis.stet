// Explains failed readings by what's likely to be wrong in the cable. A diagnosis only advises. It
// has no say in whether a wire is accepted.
import ./diagnosis_terms {
  are_borne_out, is_borne_out, is_in, is_named, is_touched_by, names_each_shift, names_each_swap,
}
import ./limits { Hundredths, Limits, Meters, Ohms }
import ./placement
import ./reading { Fault }
import ./survey { Survey }
import ./terms

pub type Cause =
  // The wires are one pair and then the other.
  | crossed_pairs
  | swapped
  // `steps` is 1 toward the higher numbers, or -1 toward the lower.
  | shifted(steps: Int, is_whole_row: Bool)
  // The first wire belongs on the terminal, and the rest don't.
  | doubled
  | misplaced
  | touching
  | broken
  | wrong_length(Meters)
  | high_resistance
  | low_resistance
  | leaks_to_ground
  | leaks_to_wires
  | out_of_range

pub data Finding { cause: Cause, wires: List<Size> }

// A single wire that's out could be anything, and two could be chance.
const least_wires_for_length = 3

pub fn findings(now: Survey) -> List<Finding> {
  // Nothing is made up, and nothing is left unexplained.
  claim are_borne_out(now, result)
  claim every wire in 0..now.evidence.size {
    if now.standing(wire) is :failed | :on_hold { is_in(result, wire) }
  }

  // Each of these is called by its own name, and not by a vaguer one.
  claim names_each_swap(now, result)
  claim names_each_shift(now, result, 1) and names_each_shift(now, result, -1)
  claim every wire in 0..now.evidence.size {
    if terms.shows(now, wire, :broken) { is_named(result, wire, :broken) }
  }

  claim every wire in 0..now.evidence.size {
    if terms.shows(now, wire, :touching) { is_named(result, wire, :touching) }
  }

  claim every wire in 0..now.evidence.size {
    if terms.shows(now, wire, :leaks_to_ground) { is_named(result, wire, :leaks_to_ground) }
  }

  claim every wire in 0..now.evidence.size {
    if terms.shows(now, wire, :out_of_range) { is_named(result, wire, :out_of_range) }
  }

  touches = touching_groups(now)
  var found = placement.findings(now, touches)
  add(edit found, touches)
  add(edit found, one_for_each(wires_with(now, :broken), :broken))
  add(edit found, resistance_findings(now))
  add(edit found, one_for_each(wires_with(now, :leaks_to_ground), :leaks_to_ground))
  add(edit found, leaks_between_wires(now, touches))
  add(edit found, short_ranges(now))
  found
}

// This is `+=`, with the claims that carry a proof past it.
pub fn add(edit found: List<Finding>, more: [Finding]) {
  claim found == old found + more
  claim every wire: Size {
    is_in(found, wire) == (is_in(old found, wire) or is_in(more, wire))
  }

  claim every wire: Size {
    every cause: Cause {
      is_named(found, wire, cause)
        == (is_named(old found, wire, cause) or is_named(more, wire, cause))
    }
  }

  found += more
}

pub fn involves(found: [Finding], wire: Size) -> Bool {
  claim result == is_in(found, wire)

  found.any(finding => finding.wires.has(wire))
}

pub fn one_for_each(wires: [Size], cause: Cause) -> List<Finding> {
  claim every wire in wires { is_named(result, wire, cause) }
  claim every finding in result {
    finding.cause == cause and finding.wires is [only] and wires.has(only)
  }

  wires.map(wire => Finding { cause, wires: [wire] })
}

fn wires_with(now: Survey, fault: Fault) -> List<Size> {
  claim every wire in result { wire < now.evidence.size }
  claim every wire in 0..now.evidence.size { result.has(wire) == terms.shows(now, wire, fault) }

  now.schedule.positions().filter(wire => now.faults(wire).has(fault))
}

// Gathers the wires that share their terminals with one that comes out at several.
pub fn touching_groups(now: Survey) -> List<Finding> {
  claim are_groups(now, result)
  claim every wire in 0..now.evidence.size {
    if terms.shows(now, wire, :touching) { is_in(result, wire) }
  }

  var groups = List<Finding>()
  touching = wires_with(now, :touching)
  for done, wire in touching {
    invariant every earlier in touching[..done] { is_in(groups, earlier) }

    joined = now.schedule.positions().filter(other => is_joined(now, wire, other))
    prove joined.has(wire)
    add_group(edit groups, now, joined)
  }

  groups
}

// Any groups that have one of these wires become part of the new one.
fn add_group(edit groups: List<Finding>, now: Survey, joined: [Size]) {
  proved require are_groups(now, groups)
    and is_borne_out(now, Finding { cause: :touching, wires: joined })
  claim are_groups(now, groups)
  claim every wire: Size {
    if is_in(old groups, wire) or joined.has(wire) { is_in(groups, wire) }
  }

  overlapping = groups.filter(group => group.wires.any(other => joined.has(other)))
  groups.retain(group => not overlapping.has(group))
  add(edit groups, [merged(now, joined, overlapping)])
}

fn merged(now: Survey, joined: [Size], groups: [Finding]) -> Finding {
  proved require are_groups(now, groups)
    and is_borne_out(now, Finding { cause: :touching, wires: joined })
  claim result.cause == :touching and is_borne_out(now, result)
  claim every wire: Size {
    result.wires.has(wire) == (joined.has(wire) or is_in(groups, wire))
  }

  wires = now.schedule.positions().filter(wire => joined.has(wire) or involves(groups, wire))
  prove every wire: Size {
    if joined.has(wire) or is_in(groups, wire) { wire < now.evidence.size }
  }

  prove every wire: Size { wires.has(wire) == (joined.has(wire) or is_in(groups, wire)) }
  prove every wire in joined {
    any other in wires { is_touched_by(now, wire, other) }
  }

  prove every group in groups {
    every wire in group.wires { wires.has(wire) }
  }

  prove every group in groups {
    every wire in group.wires {
      any other in wires { is_touched_by(now, wire, other) }
    }
  }

  Finding { cause: :touching, wires }
}

spec fn are_groups(now: Survey, groups: [Finding]) -> Bool {
  every group in groups { group.cause == :touching and is_borne_out(now, group) }
}

// A wire that has no continuity result is taken to be where the schedule has it. One that's good
// on a shared terminal isn't to blame for its neighbor.
fn is_joined(now: Survey, wire: Size, other: Size) -> Bool {
  require wire < now.evidence.size and other < now.evidence.size
  claim if other == wire and terms.shows(now, wire, :touching) { result }
  claim if terms.shows(now, wire, :touching) { result == is_touched_by(now, other, wire) }

  measured = now.continuity(other) else return now.is_found_at(wire, now.intended(other))
  measured.found.any(far => now.is_found_at(wire, far))
    and (not now.is_good(other) or now.is_held(other))
}

// Touching wires are bound to leak to each other, so that isn't reported again.
fn leaks_between_wires(now: Survey, touches: [Finding]) -> List<Finding> {
  claim are_borne_out(now, result)
  claim every wire in 0..now.evidence.size {
    if terms.shows(now, wire, :leaks_to_wires) { is_in(touches, wire) or is_in(result, wire) }
  }

  wires = wires_with(now, :leaks_to_wires).filter(wire => not involves(touches, wire))
  if wires.is_empty() { [] } else { [Finding { cause: :leaks_to_wires, wires }] }
}

// The meter is to blame and not the wires, so they're reported together.
fn short_ranges(now: Survey) -> List<Finding> {
  claim are_borne_out(now, result)
  claim every wire in 0..now.evidence.size {
    if terms.shows(now, wire, :out_of_range) { is_named(result, wire, :out_of_range) }
  }

  wires = wires_with(now, :out_of_range)
  if wires.is_empty() { [] } else { [Finding { cause: :out_of_range, wires }] }
}

// Touching wires carry the current side by side, so their resistance says little.
fn resistance_findings(now: Survey) -> List<Finding> {
  claim are_borne_out(now, result)
  claim every wire in 0..now.evidence.size {
    if terms.shows(now, wire, :high_resistance) or terms.shows(now, wire, :low_resistance) {
      terms.shows(now, wire, :touching) or is_in(result, wire)
    }
  }

  apart = now.schedule.positions().filter(wire => now.continuity(wire)?.found.size == 1)
  high = wires_with(now, :high_resistance).filter(wire => apart.has(wire))
  low = wires_with(now, :low_resistance).filter(wire => apart.has(wire))
  readings = apart.filter_map(wire => (try now.continuity(wire)).resistance)

  if (high == apart or low == apart) and length_that_suits(readings, now.limits) is some(length) {
    return [Finding { cause: :wrong_length(length), wires: apart }]
  }

  one_for_each(high, :high_resistance) + one_for_each(low, :low_resistance)
}

// Returns a length at which all of these readings would pass, if their average gives one.
fn length_that_suits(readings: [Ohms], limits: Limits) -> Meters? {
  claim if result is some(length) {
    readings.size > 0 and every ohms in readings {
      Limits { ..limits, length }.band().low <= ohms <= Limits { ..limits, length }.band().high
    }
  }

  if readings.size < least_wires_for_length { return none }
  average = Hundredths.units(readings.sum(ohms => ohms.units) / readings.size)
  length = try Meters.of(limits.length_for(average))
  band = Limits { ..limits, length }.band()
  if readings.all(ohms => band.low <= ohms <= band.high) { length } else { none }
}
