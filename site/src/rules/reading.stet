// What was measured on one wire, and what's wrong with it.
import json { Json }
import ./limits { Limits, Megohms, Ohms }
import ./terminal { Terminal }

// A meter that's off its scale shows ">999", and the insulation is then only known to be that much.
pub data Insulation { megohms: Megohms, is_off_scale: Bool = false }

// `found` has each far terminal that the wire came out at. A broken wire has none, and so it has no
// resistance either.
pub data Reading {
  found: List<Terminal>,
  resistance: Ohms?,
  to_ground: Insulation,
  to_wires: Insulation,
} where found.is_empty() == (resistance is none)

pub Reading is Json

pub table Fault   | label: Str {
  broken          | "No continuity"
  misplaced       | "Wrong terminal"
  touching        | "Several terminals"
  high_resistance | "Resistance high"
  low_resistance  | "Resistance low"
  leaks_to_ground | "Leaks to ground"
  leaks_to_wires  | "Leaks to other wires"
  out_of_range    | "Out of the meter’s range"
}

pub fn Reading.has_fault(self, fault: Fault, intended: Terminal, limits: Limits) -> Bool {
  match fault {
    :broken => @found.is_empty()
    :misplaced => not @found.is_empty() and not @found.has(intended)
    :touching => @found.size > 1
    :high_resistance => @resistance is some(ohms) and ohms > limits.band().high
    :low_resistance => @resistance is some(ohms) and ohms < limits.band().low
    :leaks_to_ground => @to_ground.leaks(limits)
    :leaks_to_wires => @to_wires.leaks(limits)
    :out_of_range => @has_short_range(limits)
  }
}

fn Insulation.leaks(self, limits: Limits) -> Bool {
  not @is_off_scale and @megohms < limits.least_insulation
}

// A meter whose range ends below the limit can show neither a pass nor a leak.
pub fn Reading.has_short_range(self, limits: Limits) -> Bool {
  [@to_ground, @to_wires].any(it => it.is_off_scale and it.megohms < limits.least_insulation)
}

pub fn Reading.faults(self, intended: Terminal, limits: Limits) -> List<Fault> {
  Fault.all.filter(fault => @has_fault(fault, intended, limits))
}

pub fn Reading.passes(self, intended: Terminal, limits: Limits) -> Bool {
  claim result == is_good(self, intended, limits)

  not Fault.all.any(fault => @has_fault(fault, intended, limits))
}

// What a passing result is, said without the list of faults.
pub spec fn is_good(reading: Reading, intended: Terminal, limits: Limits) -> Bool {
  reading.found == [intended]
    and reading.resistance is some(ohms)
    and limits.band().low <= ohms <= limits.band().high
    and reading.to_ground.megohms >= limits.least_insulation
    and reading.to_wires.megohms >= limits.least_insulation
}
