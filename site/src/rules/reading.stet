// What was measured on one wire, and what's wrong with it.
import json { Json }
import ./limits { Limits, Megohms, Ohms }
import ./terminal { Terminal }

// A meter that's off its scale shows ">999", and the insulation is then only known to be that much.
pub data Insulation { megohms: Megohms, is_off_scale: Bool = false }

// The two parts of a wire's test, which take different meters.
pub type Part = continuity | insulation

// `found` has each far terminal that the wire came out at. A broken wire has none, and so it has no
// resistance either.
pub data ContinuityPart { found: List<Terminal>, resistance: Ohms? }
  where found.is_empty() == (resistance is none)

pub data InsulationPart { to_ground: Insulation, to_wires: Insulation }

pub data Reading {
  found: List<Terminal>,
  resistance: Ohms?,
  to_ground: Insulation,
  to_wires: Insulation,
} where found.is_empty() == (resistance is none)

pub Reading is Json

pub table Fault   | label: Str {
  broken          | "No continuity"
  misplaced       | "Wrong terminal"
  touching        | "Several terminals"
  high_resistance | "Resistance high"
  low_resistance  | "Resistance low"
  leaks_to_ground | "Leaks to ground"
  leaks_to_wires  | "Leaks to other wires"
  out_of_range    | "Out of the meter’s range"
}

pub fn Reading.continuity(self) -> ContinuityPart {
  ContinuityPart { found: @found, resistance: @resistance }
}

pub fn Reading.insulation(self) -> InsulationPart {
  InsulationPart { to_ground: @to_ground, to_wires: @to_wires }
}

pub fn ContinuityPart.has_fault(self, fault: Fault, intended: Terminal, limits: Limits) -> Bool {
  match fault {
    :broken => @found.is_empty()
    :misplaced => not @found.is_empty() and not @found.has(intended)
    :touching => @found.size > 1
    :high_resistance => @resistance is some(ohms) and ohms > limits.band().high
    :low_resistance => @resistance is some(ohms) and ohms < limits.band().low
    :leaks_to_ground | :leaks_to_wires | :out_of_range => false
  }
}

pub fn InsulationPart.has_fault(self, fault: Fault, limits: Limits) -> Bool {
  match fault {
    :leaks_to_ground => @to_ground.leaks(limits)
    :leaks_to_wires => @to_wires.leaks(limits)
    :out_of_range => @has_short_range(limits)
    :broken | :misplaced | :touching | :high_resistance | :low_resistance => false
  }
}

fn Insulation.leaks(self, limits: Limits) -> Bool {
  not @is_off_scale and @megohms < limits.least_insulation
}

// A meter whose range ends below the limit can show neither a pass nor a leak.
pub fn InsulationPart.has_short_range(self, limits: Limits) -> Bool {
  [@to_ground, @to_wires].any(it => it.is_off_scale and it.megohms < limits.least_insulation)
}

pub fn Reading.faults(self, intended: Terminal, limits: Limits) -> List<Fault> {
  Fault.all.filter(fault => {
    @continuity().has_fault(fault, intended, limits) or @insulation().has_fault(fault, limits)
  })
}

pub fn ContinuityPart.passes(self, intended: Terminal, limits: Limits) -> Bool {
  claim result == is_good_continuity(self, intended, limits)

  not Fault.all.any(fault => @has_fault(fault, intended, limits))
}

pub fn InsulationPart.passes(self, limits: Limits) -> Bool {
  claim result == is_good_insulation(self, limits)

  not Fault.all.any(fault => @has_fault(fault, limits))
}

pub fn Reading.passes(self, intended: Terminal, limits: Limits) -> Bool {
  claim result == is_good(self, intended, limits)

  @continuity().passes(intended, limits) and @insulation().passes(limits)
}

// What a passing result is, said without the list of faults.
pub spec fn is_good(reading: Reading, intended: Terminal, limits: Limits) -> Bool {
  is_good_continuity(reading.continuity(), intended, limits)
    and is_good_insulation(reading.insulation(), limits)
}

pub spec fn is_good_continuity(
  measured: ContinuityPart,
  intended: Terminal,
  limits: Limits,
) -> Bool {
  measured.found == [intended]
    and measured.resistance is some(ohms)
    and limits.band().low <= ohms <= limits.band().high
}

pub spec fn is_good_insulation(measured: InsulationPart, limits: Limits) -> Bool {
  measured.to_ground.megohms >= limits.least_insulation
    and measured.to_wires.megohms >= limits.least_insulation
}
