import time
import ./authors
import ./cable { Cable, Details }
import ./confirmation { Confirmation }
import ./limits { Limits, Megohms, Meters, Ohms, Volts }
import ./log { Respelling, Stamp, WhyHigher }
import ./person { Person }
import ./reading { ContinuityPart, Insulation, InsulationPart, Reading }
import ./schedule { Schedule, Wire }
import ./survey { Evidence, Survey }
import ./terminal { Terminal }

pub fn at(name: Str) -> Terminal { terminal.parse(name) else panic("that's not a terminal") }

// Returns a schedule whose wires go from A1, A2 and so on to these far terminals.
pub fn schedule_to(far_names: Str) -> Schedule {
  var wires = List<Wire>()
  for name in far_names.words() {
    number = wires.size + 1
    wires.push(Wire { label: "{number}", near: at("A{number}"), far: at(name) })
  }

  Schedule { wires }
}

// A wire should read 10 Ω, and passes from 8.80 Ω to 11.20 Ω.
pub const usual_limits = Limits {
  length: 500,
  ohms_per_km: 20,
  tolerance: 10,
  allowance: 0.20,
  least_insulation: 100,
  test_volts: 500,
}

pub fn found_at(
  names: Str,
  ohms: Ohms = 10,
  to_ground: Megohms = 900,
  to_wires: Megohms = 800,
) -> Reading {
  Reading {
    continuity: continuity_at(names, ohms: ohms).continuity,
    insulation: insulated(to_ground: to_ground, to_wires: to_wires).insulation,
  }
}

pub fn continuity_at(names: Str, ohms: Ohms = 10) -> Reading {
  found = terminals(names)
  Reading {
    continuity: ContinuityPart {
      found,
      resistance: if found.is_empty() { none } else { some(ohms) },
    },
  }
}

pub fn insulated(to_ground: Megohms = 900, to_wires: Megohms = 800) -> Reading {
  Reading {
    insulation: InsulationPart {
      to_ground: Insulation { megohms: to_ground },
      to_wires: Insulation { megohms: to_wires },
    },
  }
}

fn terminals(names: Str) -> List<Terminal> { names.words().list().map(name => at(name)) }

pub fn evidence_of(measured: Reading) -> Evidence {
  Evidence {
    continuity: if measured.continuity is some(path) { :measured(path) } else { :untested },
    insulation: if measured.insulation is some(values) { :measured(values) } else { :untested },
  }
}

// Returns a survey in which each wire was found at these terminals. "?" leaves one untested.
pub fn surveyed(far_names: Str, found: [Str]) -> Survey {
  untested = Evidence { continuity: :untested, insulation: :untested }
  evidence = found.map(names => if names == "?" { untested } else { evidence_of(found_at(names)) })
  last_seen: List<List<Terminal>> =
    found.map(names => if names == "?" { [] } else { terminals(names) })
  Survey {
    schedule: schedule_to(far_names),
    limits: usual_limits,
    evidence,
    last_seen,
    is_outdated: List.filled(found.size, false),
  }
}

// Returns the survey as if no wire's insulation had been tested.
pub fn without_insulation(take now: Survey) -> Survey {
  Survey { ..now, evidence: now.evidence.map(known => Evidence { ..known, insulation: :untested }) }
}

pub fn named(name: Str) -> Person { Person.named(name) else panic("that's not a name") }

pub fn by(name: Str) -> Stamp {
  Stamp { by: named(name), at: time.parse("2027-01-08T09:30:00Z") else panic("that's a time") }
}

pub fn cable_to(far_names: Str) -> Cable {
  Cable(Details { name: "SC-1" }, usual_limits, plan: schedule_to(far_names))
}

// Wire N goes from AN to BN.
pub fn cable_of(count: Size) -> Cable {
  cable_to(List.filled_by(count, wire => "B{wire + 1}").join(" "))
}

// This person's word that they're none of the cable's repairers.
pub fn word_of(name: Str, it: Cable) -> Confirmation {
  Confirmation { by: named(name), repairers: authors.repairers(it.entries) }
}

// Records a result, once the tester has confirmed being none of the repairers.
pub fn retest(edit it: Cable, wire: Size, measured: Reading, name: Str, note: Str = "") {
  it.record_test(wire, measured, by(name), note: note, confirmed: word_of(name, it))
}

pub fn sign_as(edit it: Cable, name: Str) { it.sign(by(name), confirmed: word_of(name, it)) }

fn set_limits(edit it: Cable, limits: Limits, name: Str, note: Str, why_higher: WhyHigher?) {
  it.correct_limits(limits, by(name), note, confirmed: word_of(name, it), why_higher: why_higher)
}

pub fn set_length(edit it: Cable, length: Meters, name: Str, note: Str = "Remeasured") {
  set_limits(edit it, Limits { ..it.limits(), length }, name, note, none)
}

pub fn set_volts(edit it: Cable, test_volts: Volts, why: WhyHigher?, name: Str = "Cy") {
  set_limits(edit it, Limits { ..it.limits(), test_volts }, name, "Asked", why)
}

pub fn respell(edit it: Cable, wrong: Str, right: Str, name: Str = "Cy Tran", why: Str = "Typo") {
  it.correct_name(Respelling { wrong: named(wrong), right: named(right) }, by(name), why)
}

// Each of these people repairs the first wire, and Di Wu then passes it.
pub fn mend(edit it: Cable, names: [Text]) {
  for name in names { it.record_repair([0], by(name), "Spliced") }
  retest(edit it, 0, found_at("B1"), "Di Wu")
}

pub fn mended_by(names: [Text]) -> Cable {
  var it = cable_of(1)
  mend(edit it, names)
  it
}

// The first wire has been tested under one spelling, which is linked to another by a correction.
pub fn linked_by(wrong: Str, right: Str) -> Cable {
  var it = cable_to("B1")
  it.record_test(0, found_at("B1"), by(wrong))
  respell(edit it, wrong, right)
  it
}

// Ana has found wires 1 and 2 swapped, and Ben has put them right.
pub fn repaired_swap() -> Cable {
  var it = cable_to("B1 B2 B3")
  for wire, far in ["B2", "B1", "B3"] { it.record_test(wire, found_at(far), by("Ana")) }
  it.record_repair([0], by("Ben"), "Swapped back")
  it
}

pub fn signed_cable() -> Cable {
  var it = repaired_swap()
  for wire, far in ["B1", "B2"] { retest(edit it, wire, found_at(far), "Ana") }
  sign_as(edit it, "Cy")
  it
}

// These are the things that a repairer of the first wire is barred from.
pub type Check = retest | signature | limits

pub fn make(edit it: Cable, check: Check, name: Str) {
  match check {
    :retest => retest(edit it, 0, found_at("B1"), name)
    :signature => sign_as(edit it, name)
    :limits => set_length(edit it, 510, name)
  }
}
