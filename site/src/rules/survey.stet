// What's known about each wire at one point in the log, and whether that's enough to accept it.
import ./limits { Limits }
import ./log { Entry }
import ./reading { ContinuityPart, Fault, InsulationPart, Part, Reading }
import ./schedule { Schedule }
import ./terminal { Terminal }
import ./terms

// A repair wipes out what was known about both parts of a wire.
pub type Known<T> = untested | reopened | measured(T)
pub data Evidence { continuity: Known<ContinuityPart>, insulation: Known<InsulationPart> }

// A wire is on hold if its own continuity is good, but another wire has been found on its terminal.
pub table Standing | label: Str    | counted_as: Str {
  untested         | "Not tested"  | "not tested"
  part_tested      | "Part tested" | "part tested"
  reopened         | "Retest"      | "to retest"
  failed           | "Fail"        | "failed"
  on_hold          | "On hold"     | "on hold"
  accepted         | "Pass"        | "passed"
}

// `last_seen` has where each wire was last found. It's taken to be there still, even after its
// continuity has been wiped out, until a test finds it somewhere else. `is_outdated` says whose
// insulation is from before the requirement changed to a higher voltage.
pub data Survey {
  schedule: Schedule,
  limits: Limits,
  evidence: List<Evidence>,
  last_seen: List<List<Terminal>>,
  is_outdated: List<Bool>,
}
  where evidence.size == schedule.wires.size
    and last_seen.size == evidence.size
    and is_outdated.size == evidence.size

pub fn Survey.new(schedule: Schedule, first_limits: Limits, entries: [Entry]) -> Survey {
  claim never panics
  claim result.schedule == schedule and result.limits == log.limits_after(entries, first_limits)
  claim every wire in 0..schedule.wires.size {
    result.evidence[wire].continuity
        == continuity_at(entries, log.latest(entries, wire, :continuity))
      and result.evidence[wire].insulation
        == insulation_at(entries, log.latest(entries, wire, :insulation))
      and result.is_outdated[wire]
        == (log.latest(entries, wire, :insulation) is some(at)
          and at < log.requirement_start(entries))
  }

  count = schedule.wires.size
  continuity = log.latest_of_each(entries, count, :continuity)
  insulation = log.latest_of_each(entries, count, :insulation)
  start = log.requirement_start(entries)
  Survey {
    schedule,
    limits: log.limits_after(entries, first_limits),
    evidence: List.filled_by(count, wire => Evidence {
      continuity: continuity_at(entries, continuity[wire]),
      insulation: insulation_at(entries, insulation[wire]),
    }),
    last_seen: List.filled_by(count, wire => log.last_seen(entries, wire)),
    is_outdated: insulation.map(at => at is some(position) and position < start),
  }
}

// Earlier releases only knew where a wire was from its current result.
pub fn Survey.without_sightings(self) -> Survey {
  Survey { ..self, last_seen: List.filled(@evidence.size, List<Terminal>()) }
}

fn continuity_at(entries: [Entry], at: Size?) -> Known<ContinuityPart> {
  proved require if at is some(position) { position < entries.size }
  claim never panics

  position = at else return :untested
  if entries[position].event is :test(done) and done.reading.continuity is some(measured) {
    :measured(measured)
  } else {
    :reopened
  }
}

fn insulation_at(entries: [Entry], at: Size?) -> Known<InsulationPart> {
  proved require if at is some(position) { position < entries.size }
  claim never panics

  position = at else return :untested
  if entries[position].event is :test(done) and done.reading.insulation is some(measured) {
    :measured(measured)
  } else {
    :reopened
  }
}

pub fn Survey.continuity(self, wire: Size) -> ContinuityPart? {
  if @evidence[wire].continuity is :measured(measured) { measured } else { none }
}

pub fn Survey.insulation(self, wire: Size) -> InsulationPart? {
  if @evidence[wire].insulation is :measured(measured) { measured } else { none }
}

pub fn Survey.intended(self, wire: Size) -> Terminal { @schedule.wires[wire].far }

pub fn Survey.found(self, wire: Size) -> List<Terminal> {
  if @evidence[wire].continuity is :measured(measured) { measured.found } else { [] }
}

pub fn Survey.is_found_at(self, wire: Size, far: Terminal) -> Bool {
  @evidence[wire].continuity is :measured(measured) and measured.found.has(far)
}

pub fn Survey.faults(self, wire: Size) -> List<Fault> {
  require wire < @evidence.size
  claim every fault: Fault { result.has(fault) == terms.shows(self, wire, fault) }

  Fault.all.filter(fault => @has_fault(wire, fault))
}

fn Survey.has_fault(self, wire: Size, fault: Fault) -> Bool {
  known = @evidence[wire]
  (known.continuity is :measured(path) and path.has_fault(fault, @intended(wire), @limits))
    or (known.insulation is :measured(values) and values.has_fault(fault, @limits))
}

// Insulation that fails stays failed, even once it's outdated.
pub fn Survey.has_failed(self, wire: Size, part: Part) -> Bool {
  require wire < @evidence.size
  claim result == terms.has_failed(self, wire, part)

  known = @evidence[wire]
  match part {
    :continuity =>
      known.continuity is :measured(measured) and not measured.passes(@intended(wire), @limits)
    :insulation => known.insulation is :measured(measured) and not measured.passes(@limits)
  }
}

// Whether `other` has been found on this wire's terminal, though it isn't scheduled there.
pub fn Survey.intrudes(self, other: Size, wire: Size) -> Bool {
  @is_found_at(other, @intended(wire)) and @intended(other) != @intended(wire)
}

pub fn Survey.standing(self, wire: Size) -> Standing {
  require wire < @evidence.size
  claim never panics

  if @has_failed(wire, :continuity) or @has_failed(wire, :insulation) { return :failed }
  if @awaits_verifying(wire) or @is_good_but_outdated(wire) { return :reopened }
  if @is_held(wire) { return :on_hold }
  match (@evidence[wire].continuity is :measured(_), @evidence[wire].insulation is :measured(_)) {
    (true, true) => :accepted
    (true, false) | (false, true) => :part_tested
    (false, false) => :untested
  }
}

// Whether a repair has left a part to be done again.
fn Survey.awaits_verifying(self, wire: Size) -> Bool {
  @evidence[wire].continuity is :reopened or @evidence[wire].insulation is :reopened
}

// Whether a wire's insulation is good, but too early to count.
fn Survey.is_good_but_outdated(self, wire: Size) -> Bool {
  @is_outdated[wire]
    and @evidence[wire].insulation is :measured(measured)
    and measured.passes(@limits)
}

// Whether a wire has good continuity and no failed part. Repairs and the diagnosis go by this, and
// not by its standing, since they don't wait for its insulation to be done or done again.
pub fn Survey.is_good(self, wire: Size) -> Bool {
  require wire < @evidence.size
  claim result == terms.is_good(self, wire)

  @evidence[wire].continuity is :measured(_)
    and not @has_failed(wire, :continuity)
    and not @has_failed(wire, :insulation)
}

// Whether a wire is good, but has another on its terminal.
pub fn Survey.is_held(self, wire: Size) -> Bool {
  require wire < @evidence.size
  claim never panics
  claim result == terms.is_held(self, wire)

  @is_good(wire) and any other in 0..@evidence.size { @intrudes(other, wire) }
}

pub fn Survey.standings(self) -> List<Standing> {
  @schedule.positions().map(wire => @standing(wire))
}

// Returns the survey as it would be if this reading were recorded.
pub fn Survey.supposing(self, wire: Size, measured: Reading) -> Survey {
  var after = self
  if measured.continuity is some(path) { after.evidence[wire].continuity = :measured(path) }
  if measured.insulation is some(values) {
    after.evidence[wire].insulation = :measured(values)
    after.is_outdated[wire] = false
  }

  after
}

// Whether a part has still to be done, or done again. One that has failed waits for a repair.
fn Survey.is_due(self, wire: Size, part: Part) -> Bool {
  require wire < @evidence.size
  claim result == terms.is_due(self, wire, part)

  match part {
    :continuity => @evidence[wire].continuity is not :measured(_)
    :insulation => @evidence[wire].insulation is not :measured(_) or @is_good_but_outdated(wire)
  }
}

pub fn Survey.due(self, wire: Size) -> List<Part> { Part.all.filter(part => @is_due(wire, part)) }

// Returns the wires that are due any of these parts.
pub fn Survey.due_wires(self, parts: [Part] = Part.all) -> List<Size> {
  claim result.all(wire => wire < @evidence.size)
  claim every wire in 0..@evidence.size {
    result.has(wire) == any part in parts { terms.is_due(self, wire, part) }
  }

  @schedule.positions().filter(wire => parts.any(part => @is_due(wire, part)))
}

// Returns the wires that show Retest because of a repair.
pub fn Survey.retests_for_repairs(self) -> List<Size> {
  @schedule.positions().filter(wire => @awaits_verifying(wire) and @standing(wire) == :reopened)
}

// Returns the wires that show Retest because the requirement has changed.
pub fn Survey.retests_for_voltage(self) -> List<Size> {
  @schedule.positions().filter(wire => @is_good_but_outdated(wire) and @standing(wire) == :reopened)
}

// Returns the first wire from `start` on that's due one of these parts, going round if need be.
pub fn Survey.next_to_test(self, start: Size, parts: [Part]) -> Size? {
  waiting = @due_wires(parts: parts)
  waiting.first_where(wire => wire >= start) else try waiting.first()
}

pub fn Survey.is_complete(self) -> Bool {
  not @evidence.is_empty() and every wire in 0..@evidence.size { @standing(wire) == :accepted }
}

// Returns the wires whose tests a repair of these ones reopens. Work on a terminal disturbs every
// wire that's scheduled on it or was last found on it.
pub fn Survey.disturbed_by(self, worked_on: [Size]) -> List<Size> {
  require worked_on.all(wire => wire < @evidence.size)
  claim result.all(wire => wire < @evidence.size)
  claim every wire in 0..@evidence.size {
    result.has(wire) == terms.is_touched(self, worked_on, wire)
  }

  claim worked_on.all(wire => result.has(wire))

  handled = @schedule.positions().filter(wire => @is_handled(wire, worked_on))
  var disturbed = List<Size>()
  for wire in 0..@evidence.size {
    invariant disturbed.all(other => other < wire)
    invariant every other in 0..wire {
      disturbed.has(other) == terms.is_touched(self, worked_on, other)
    }

    if handled.has(wire) or @is_freed(wire, handled) { disturbed.push(wire) }
  }

  disturbed
}

fn Survey.is_handled(self, wire: Size, worked_on: [Size]) -> Bool {
  require wire < @evidence.size and worked_on.all(worked => worked < @evidence.size)
  claim never panics
  claim result == terms.is_handled(self, worked_on, wire)

  worked_on.any(worked => @meet(worked, wire))
}

// A repair wipes out the reading that had a wire on hold. That wire has to be tested again too, or
// it would be accepted on no new evidence.
fn Survey.is_freed(self, wire: Size, handled: [Size]) -> Bool {
  require wire < @evidence.size and handled.all(other => other < @evidence.size)
  claim result
    == (terms.is_good(self, wire) and any other in handled { terms.is_intruder(self, other, wire) })

  handled.any(other => @intrudes(other, wire)) and @is_good(wire)
}

// Whether two wires have a terminal in common, on paper or in fact. A wire meets itself.
pub fn Survey.meet(self, a: Size, b: Size) -> Bool {
  require a < @evidence.size and b < @evidence.size
  claim never panics
  claim result == terms.share_a_terminal(self, a, b)

  if @schedule.wires[a].near == @schedule.wires[b].near { return true }
  if @may_be_at(b, @intended(a)) or @last_seen[a].any(far => @may_be_at(b, far)) { return true }
  @evidence[a].continuity is :measured(measured) and measured.found.any(far => @may_be_at(b, far))
}

fn Survey.may_be_at(self, wire: Size, far: Terminal) -> Bool {
  @intended(wire) == far or @is_found_at(wire, far) or @last_seen[wire].has(far)
}
