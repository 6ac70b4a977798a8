// What the words of the rules mean. Claims use these, and the code never does. They don't call
// the code's helpers, so a slip in one can't change a rule along with it. The exceptions are
// `Person.may_be`, `Person.is_same` and `Limits.band`, which have claims of their own.
import ./confirmation { Confirmation }
import ./limits { Limits }
import ./log { Entry }
import ./person { Person }
import ./reading { ContinuityPart, Fault, InsulationPart, Part, Reading }
import ./survey { Survey }
import ./terminal { Terminal }

// The limits in force are those of the last correction, or the first ones if there's been none.
pub spec fn are_in_force(limits: Limits, first_limits: Limits, entries: [Entry]) -> Bool {
  (limits == first_limits and not has_new_limits_from(entries, 0)) or any at in 0..entries.size {
    sets_limits_to(entries[at], limits) and not has_new_limits_from(entries, at + 1)
  }
}

spec fn has_new_limits_from(entries: [Entry], start: Int) -> Bool {
  any at in 0..entries.size {
    at >= start and entries[at].event is :new_limits(_) | :higher_voltage(_, _)
  }
}

pub spec fn sets_limits_to(entry: Entry, limits: Limits) -> Bool {
  entry.event == :new_limits(limits)
    or (entry.event is :higher_voltage(raised, _) and raised == limits)
}

// The requirement has changed to a higher voltage since entry `at`, whatever came after that.
pub spec fn predates_requirement(entries: [Entry], at: Size) -> Bool {
  any later in at + 1..entries.size {
    entries[later].event is :higher_voltage(_, :requirement_changed)
  }
}

pub spec fn has_insulation_result(entries: [Entry]) -> Bool {
  any entry in entries {
    entry.event is :test(done) and has_part(done.reading, :insulation)
  }
}

pub spec fn has_part(measured: Reading, part: Part) -> Bool {
  (part == :continuity and measured.continuity is not none)
    or (part == :insulation and measured.insulation is not none)
}

// A reading passes if each part that it has does. This is said without the list of faults.
pub spec fn is_passing_reading(reading: Reading, intended: Terminal, limits: Limits) -> Bool {
  (reading.continuity is none or has_passing_part(reading, :continuity, intended, limits))
    and (reading.insulation is none or has_passing_part(reading, :insulation, intended, limits))
}

pub spec fn has_passing_part(
  reading: Reading,
  part: Part,
  intended: Terminal,
  limits: Limits,
) -> Bool {
  match part {
    :continuity =>
      reading.continuity is some(measured) and is_passing_continuity(measured, intended, limits)
    :insulation => reading.insulation is some(measured) and is_passing_insulation(measured, limits)
  }
}

pub spec fn is_passing_continuity(
  measured: ContinuityPart,
  intended: Terminal,
  limits: Limits,
) -> Bool {
  measured.found == [intended]
    and measured.resistance is some(ohms)
    and limits.band().low <= ohms <= limits.band().high
}

pub spec fn is_passing_insulation(measured: InsulationPart, limits: Limits) -> Bool {
  measured.to_ground.megohms >= limits.least_insulation
    and measured.to_wires.megohms >= limits.least_insulation
}

// Entry `at` has this part of this wire, which no later test has replaced and no repair has
// reopened.
pub spec fn is_current_test(entries: [Entry], at: Size, wire: Size, part: Part) -> Bool {
  at < entries.size
    and entries[at].event is :test(done)
    and done.wire == wire
    and has_part(done.reading, part)
    and every later in at + 1..entries.size { not is_about(entries[later], wire, part) }
}

pub spec fn is_about(entry: Entry, wire: Size, part: Part) -> Bool {
  match entry.event {
    :test(done) => done.wire == wire and has_part(done.reading, part)
    :repair(repair) => repair.reopened.has(wire)
    :new_limits(_) | :higher_voltage(_, _) | :sign_off | :respelling(_) => false
  }
}

// The last test that found this wire anywhere found it here, whatever has been recorded since.
pub spec fn was_last_seen_at(entries: [Entry], wire: Size, far: Terminal) -> Bool {
  any at in 0..entries.size {
    entries[at].event is :test(done)
      and done.wire == wire
      and done.reading.continuity is some(measured)
      and measured.found.has(far)
      and every later in at + 1..entries.size { not is_sighting(entries[later], wire) }
  }
}

spec fn is_sighting(entry: Entry, wire: Size) -> Bool {
  entry.event is :test(done)
    and done.wire == wire
    and done.reading.continuity is some(measured)
    and measured.found.size > 0
}

// Work on some wires touches each wire that has a terminal in common with one of them. It also
// touches a good wire that one of those was keeping on hold.
pub spec fn is_touched(now: Survey, worked_on: [Size], wire: Size) -> Bool {
  is_handled(now, worked_on, wire)
    or (is_good(now, wire) and any other in 0..now.evidence.size {
      is_intruder(now, other, wire) and is_handled(now, worked_on, other)
    })
}

pub spec fn is_handled(now: Survey, worked_on: [Size], wire: Size) -> Bool {
  any worked in worked_on { share_a_terminal(now, worked, wire) }
}

pub spec fn share_a_terminal(now: Survey, a: Size, b: Size) -> Bool {
  now.schedule.wires[a].near == now.schedule.wires[b].near
    or any far: Terminal { is_on(now, a, far) and is_on(now, b, far) }
}

// The wire is on this terminal, on paper, by its current continuity, or when it was last seen.
pub spec fn is_on(now: Survey, wire: Size, far: Terminal) -> Bool {
  now.schedule.wires[wire].far == far
    or was_found_at(now, wire, far)
    or now.last_seen[wire].has(far)
}

pub spec fn was_found_at(now: Survey, wire: Size, far: Terminal) -> Bool {
  now.evidence[wire].continuity is :measured(measured) and measured.found.has(far)
}

// `other` was found on this wire's terminal, where the schedule doesn't put it.
pub spec fn is_intruder(now: Survey, other: Size, wire: Size) -> Bool {
  far = now.schedule.wires[wire].far
  was_found_at(now, other, far) and now.schedule.wires[other].far != far
}

// The wire has a current result for this part, which meets the limits.
pub spec fn has_passed(now: Survey, wire: Size, part: Part) -> Bool {
  match part {
    :continuity => now.evidence[wire].continuity is :measured(measured)
      and is_passing_continuity(measured, now.schedule.wires[wire].far, now.limits)
    :insulation => now.evidence[wire].insulation is :measured(measured)
      and is_passing_insulation(measured, now.limits)
  }
}

pub spec fn has_failed(now: Survey, wire: Size, part: Part) -> Bool {
  not has_passed(now, wire, part) and match part {
    :continuity => now.evidence[wire].continuity is :measured(_)
    :insulation => now.evidence[wire].insulation is :measured(_)
  }
}

// A part is due unless it has failed, or has a pass that still counts.
pub spec fn is_due(now: Survey, wire: Size, part: Part) -> Bool {
  not has_failed(now, wire, part)
    and (not has_passed(now, wire, part) or (part == :insulation and now.is_outdated[wire]))
}

// A wire counts as good if it has good continuity and no failed part.
pub spec fn is_good(now: Survey, wire: Size) -> Bool {
  has_passed(now, wire, :continuity) and not has_failed(now, wire, :insulation)
}

pub spec fn is_held(now: Survey, wire: Size) -> Bool {
  is_good(now, wire) and any other in 0..now.evidence.size { is_intruder(now, other, wire) }
}

// The names that entry `at` has shown. It starts with the one that was typed, and each later
// correction of the name that it then shows adds the right one.
pub spec fn spellings(entries: [Entry], at: Size) -> [Person] {
  require at < entries.size
  claim result.size > 0 and result[0] == entries[at].stamp.by
  claim every name in result { are_linked(entries, entries[at].stamp.by, name) }

  last = entries.size - 1
  if at == last { return [entries[at].stamp.by] }
  before = spellings(entries[..last], at)
  if entries[last].event is :respelling(fix) and before[before.size - 1] == fix.wrong {
    before + [fix.right]
  } else {
    before
  }
}

pub spec fn name_shown(entries: [Entry], at: Size) -> Person {
  known = spellings(entries, at)
  known[known.size - 1]
}

// These are the same spelling, or corrections have linked them, directly or through others.
pub spec fn are_linked(entries: [Entry], a: Person, b: Person) -> Bool {
  claim if a == b { result }

  if entries.is_empty() { return a == b }
  before = entries[..entries.size - 1]
  are_linked(before, a, b)
    or (entries[entries.size - 1].event is :respelling(fix)
      and (are_linked(before, a, fix.wrong) or are_linked(before, a, fix.right))
      and (are_linked(before, fix.wrong, b) or are_linked(before, fix.right, b)))
}

// Two names may be one person's if they match under any spellings that are linked to them, or if
// they match two spellings that are linked and wouldn't otherwise match.
pub spec fn may_be_one(entries: [Entry], x: Person, y: Person) -> Bool {
  opaque
  any a: Person {
    any b: Person {
      (are_linked(entries, x, a) and are_linked(entries, y, b) and a.may_be(b))
        or (are_linked(entries, a, b) and not a.may_be(b) and a.may_be(x) and b.may_be(y))
    }
  }
}

// They match by the narrower rule, under some spellings that are linked to them.
pub spec fn are_one(entries: [Entry], x: Person, y: Person) -> Bool {
  opaque
  any a: Person {
    any b: Person {
      are_linked(entries, x, a) and are_linked(entries, y, b) and a.is_same(b)
    }
  }
}

pub spec fn may_have_made(entries: [Entry], who: Person, at: Size) -> Bool {
  may_be_one(entries, entries[at].stamp.by, who)
}

// Two entries have shown names that match, by the wider rule or by the narrower one.
pub spec fn may_share_a_name(entries: [Entry], a: Size, b: Size) -> Bool {
  any name in spellings(entries, a) {
    any other in spellings(entries, b) { name.may_be(other) }
  }
}

pub spec fn share_a_name(entries: [Entry], a: Size, b: Size) -> Bool {
  any name in spellings(entries, a) {
    any other in spellings(entries, b) { name.is_same(other) }
  }
}

// `earlier` is a repair, and `later` is something that its repairer mustn't do.
pub spec fn is_check_on(later: Entry, earlier: Entry) -> Bool {
  earlier.event is :repair(repair) and match later.event {
    :test(done) => repair.reopened.has(done.wire)
    :sign_off | :new_limits(_) | :higher_voltage(_, _) => true
    :repair(_) | :respelling(_) => false
  }
}

// No retest or signature has shown a name that its repair has, by the narrower rule.
pub spec fn is_independent(entries: [Entry]) -> Bool {
  every later in 0..entries.size {
    every earlier in 0..later {
      if is_check_on(entries[later], entries[earlier])
          and entries[later].event is :test(_) | :sign_off {
        not share_a_name(entries, earlier, later)
      }
    }
  }
}

// A repair and a check on it have names that match in `after`, by a rule that they didn't `before`.
pub spec fn has_new_own_check(before: [Entry], after: [Entry]) -> Bool {
  any later in 0..before.size {
    any earlier in 0..later {
      is_check_on(before[later], before[earlier])
        and (are_shown_closer(before, after, earlier, later)
          or are_linked_closer(before, after, before[earlier].stamp.by, before[later].stamp.by))
    }
  }
}

pub spec fn are_shown_closer(before: [Entry], after: [Entry], a: Size, b: Size) -> Bool {
  opaque
  (may_share_a_name(after, a, b) and not may_share_a_name(before, a, b))
    or (share_a_name(after, a, b) and not share_a_name(before, a, b))
}

pub spec fn are_linked_closer(before: [Entry], after: [Entry], x: Person, y: Person) -> Bool {
  opaque
  (may_be_one(after, x, y) and not may_be_one(before, x, y))
    or (are_one(after, x, y) and not are_one(before, x, y))
}

// Someone who may be this person made a repair that reopened the wire.
pub spec fn is_barred(entries: [Entry], who: Person, wire: Size) -> Bool {
  any at in 0..entries.size {
    entries[at].event is :repair(repair)
      and repair.reopened.has(wire)
      and may_have_made(entries, who, at)
  }
}

pub spec fn may_be_a_repairer(entries: [Entry], who: Person) -> Bool {
  any at in 0..entries.size {
    entries[at].event is :repair(_) and may_have_made(entries, who, at)
  }
}

// This person has said that they're none of those whose repairs reopened the wire.
pub spec fn has_confirmed_for(
  entries: [Entry],
  who: Person,
  said: Confirmation,
  wire: Size,
) -> Bool {
  every at in 0..entries.size {
    if entries[at].event is :repair(repair) and repair.reopened.has(wire) {
      said.by == who and said.repairers.has(name_shown(entries, at))
    }
  }
}

pub spec fn has_confirmed_for_all(entries: [Entry], who: Person, said: Confirmation) -> Bool {
  every at in 0..entries.size {
    if entries[at].event is :repair(_) {
      said.by == who and said.repairers.has(name_shown(entries, at))
    }
  }
}

pub spec fn is_at_arms_length(earlier: [Entry], entry: Entry) -> Bool {
  match entry.event {
    :test(done) => not is_barred(earlier, entry.stamp.by, done.wire)
    :sign_off => not may_be_a_repairer(earlier, entry.stamp.by)
    :repair(_) | :new_limits(_) | :higher_voltage(_, _) | :respelling(_) => true
  }
}

// The meter's range ended below the limit, to ground or to the other wires.
pub spec fn has_short_range(measured: InsulationPart, limits: Limits) -> Bool {
  (measured.to_ground.is_off_scale and measured.to_ground.megohms < limits.least_insulation)
    or (measured.to_wires.is_off_scale and measured.to_wires.megohms < limits.least_insulation)
}

// Whether a wire's current parts show this fault. Each fault goes by just one of them.
pub spec fn shows(now: Survey, wire: Size, fault: Fault) -> Bool {
  if fault is :leaks_to_ground | :leaks_to_wires | :out_of_range {
    now.evidence[wire].insulation is :measured(values)
      and insulation_shows(values, now.limits, fault)
  } else {
    now.evidence[wire].continuity is :measured(path)
      and continuity_shows(path, now.schedule.wires[wire].far, now.limits, fault)
  }
}

spec fn continuity_shows(
  measured: ContinuityPart,
  far: Terminal,
  limits: Limits,
  fault: Fault,
) -> Bool {
  match fault {
    :broken => measured.found.size == 0
    :misplaced => measured.found.size > 0 and not measured.found.has(far)
    :touching => measured.found.size > 1
    :high_resistance => measured.resistance is some(ohms) and ohms > limits.band().high
    :low_resistance => measured.resistance is some(ohms) and ohms < limits.band().low
    else => false
  }
}

spec fn insulation_shows(measured: InsulationPart, limits: Limits, fault: Fault) -> Bool {
  match fault {
    :leaks_to_ground =>
      not measured.to_ground.is_off_scale and measured.to_ground.megohms < limits.least_insulation
    :leaks_to_wires =>
      not measured.to_wires.is_off_scale and measured.to_wires.megohms < limits.least_insulation
    :out_of_range => has_short_range(measured, limits)
    else => false
  }
}

// The wire comes out at just one terminal, and that's not its own.
pub spec fn is_stray(now: Survey, wire: Size) -> Bool {
  shows(now, wire, :misplaced) and not shows(now, wire, :touching)
}
