// What was measured on one wire, and what's wrong with it.
import json { Json }
import ./limits { Limits, Megohms, Ohms }
import ./terminal { Terminal }
import ./terms

// A meter that's off its scale shows ">999", and the insulation is then only known to be that much.
pub data Insulation { megohms: Megohms, is_off_scale: Bool = false }

// The two parts of a wire's test, which take different meters.
pub type Part = continuity | insulation

// `found` has each far terminal that the wire came out at. A broken wire has none, and so it has no
// resistance either.
pub data ContinuityPart { found: List<Terminal>, resistance: Ohms? }
  where found.is_empty() == (resistance is none)

pub data InsulationPart { to_ground: Insulation, to_wires: Insulation }

// What one entry recorded.
pub data Reading { continuity: ContinuityPart? = none, insulation: InsulationPart? = none }
  where continuity is not none or insulation is not none

pub Reading is Json

// A reading is saved as it was before it had parts, less the fields of any part that it lacks. So
// an earlier release turns such a cable away, and doesn't take one part for a whole test.
pub data SavedReading {
  found: List<Terminal>? = none,
  resistance: Ohms? = none,
  to_ground: Insulation? = none,
  to_wires: Insulation? = none,
}

pub Reading is StandIn {
  fn stand_in(self) -> SavedReading {
    SavedReading {
      found: @continuity?.found,
      resistance: @continuity?.resistance,
      to_ground: @insulation?.to_ground,
      to_wires: @insulation?.to_wires,
    }
  }

  rejection = "must have a part, and no half of one"

  fn from_stand_in(take saved: SavedReading) -> Reading? {
    continuity: ContinuityPart? = match (saved.found, saved.resistance) {
      (none, none) => none
      (some(found), resistance) if found.is_empty() == (resistance is none) => ContinuityPart {
        found,
        resistance,
      }
      else => return none
    }

    insulation: InsulationPart? = match (saved.to_ground, saved.to_wires) {
      (none, none) => none
      (some(to_ground), some(to_wires)) => InsulationPart { to_ground, to_wires }
      else => return none
    }

    if continuity is none and insulation is none {
      none
    } else {
      Reading { continuity, insulation }
    }
  }
}

pub table Fault   | label: Str {
  broken          | "No continuity"
  misplaced       | "Wrong terminal"
  touching        | "Several terminals"
  high_resistance | "Resistance high"
  low_resistance  | "Resistance low"
  leaks_to_ground | "Leaks to ground"
  leaks_to_wires  | "Leaks to other wires"
  out_of_range    | "Out of the meter’s range"
}

pub fn Reading.has(self, part: Part) -> Bool {
  claim result == terms.has_part(self, part)

  match part {
    :continuity => @continuity is not none
    :insulation => @insulation is not none
  }
}

pub fn ContinuityPart.has_fault(self, fault: Fault, intended: Terminal, limits: Limits) -> Bool {
  match fault {
    :broken => @found.is_empty()
    :misplaced => not @found.is_empty() and not @found.has(intended)
    :touching => @found.size > 1
    :high_resistance => @resistance is some(ohms) and ohms > limits.band().high
    :low_resistance => @resistance is some(ohms) and ohms < limits.band().low
    :leaks_to_ground | :leaks_to_wires | :out_of_range => false
  }
}

pub fn InsulationPart.has_fault(self, fault: Fault, limits: Limits) -> Bool {
  match fault {
    :leaks_to_ground => @to_ground.leaks(limits)
    :leaks_to_wires => @to_wires.leaks(limits)
    :out_of_range => @has_short_range(limits)
    :broken | :misplaced | :touching | :high_resistance | :low_resistance => false
  }
}

fn Insulation.leaks(self, limits: Limits) -> Bool {
  not @is_off_scale and @megohms < limits.least_insulation
}

// A meter whose range ends below the limit can show neither a pass nor a leak.
pub fn InsulationPart.has_short_range(self, limits: Limits) -> Bool {
  [@to_ground, @to_wires].any(it => it.is_off_scale and it.megohms < limits.least_insulation)
}

pub fn Reading.has_short_range(self, limits: Limits) -> Bool {
  @insulation is some(measured) and measured.has_short_range(limits)
}

pub fn Reading.faults(self, intended: Terminal, limits: Limits) -> List<Fault> {
  Fault.all.filter(fault => {
    (@continuity is some(path) and path.has_fault(fault, intended, limits))
      or (@insulation is some(values) and values.has_fault(fault, limits))
  })
}

pub fn ContinuityPart.passes(self, intended: Terminal, limits: Limits) -> Bool {
  claim result == terms.is_passing_continuity(self, intended, limits)

  not Fault.all.any(fault => @has_fault(fault, intended, limits))
}

pub fn InsulationPart.passes(self, limits: Limits) -> Bool {
  claim result == terms.is_passing_insulation(self, limits)

  not Fault.all.any(fault => @has_fault(fault, limits))
}

// Whether the reading has this part, and that part passes.
pub fn Reading.passes_part(self, part: Part, intended: Terminal, limits: Limits) -> Bool {
  claim result == terms.has_passing_part(self, part, intended, limits)

  match part {
    :continuity => @continuity is some(measured) and measured.passes(intended, limits)
    :insulation => @insulation is some(measured) and measured.passes(limits)
  }
}

// Whether each part that it has passes.
pub fn Reading.passes(self, intended: Terminal, limits: Limits) -> Bool {
  claim result == terms.is_passing_reading(self, intended, limits)

  Part.all.all(part => not @has(part) or @passes_part(part, intended, limits))
}
