// What someone who relies on a certificate has to be able to count on. These claims are worded from
// the brief, and hold for every Cable, however it was made or loaded.
import ./cable { Cable }
import ./limits { Limits }
import ./log
import ./person { Person }
import ./reading { ContinuityPart, InsulationPart, Part, Reading }
import ./repair_lemmas
import ./schedule { Post, Schedule }
import ./survey { Standing, Survey }
import ./terminal { Terminal }
import ./terms { are_in_force, is_current_test }

// Verdicts, the certificate and the replay all go by the limits that were in force at the time.
pub proof fn the_limits_in_force_are_used(it: Cable, count: Size) {
  require count <= it.entries.size
  claim are_in_force(it.limits(), it.first_limits, it.entries)
  claim are_in_force(it.limits_before(count), it.first_limits, it.entries[..count])
  claim it.survey().limits == it.limits()
  claim it.survey_after(count).limits == it.limits_before(count)
}

// A wire's continuity is its current one in the log, and it has none if there's no such test.
pub proof fn continuity_comes_from_the_log(
  it: Cable,
  count: Size,
  wire: Size,
  measured: ContinuityPart,
) {
  require count <= it.entries.size and wire < it.schedule.wires.size
  claim (it.survey_after(count).evidence[wire].continuity == :measured(measured))
    == any at in 0..count {
      is_current_test(it.entries[..count], at, wire, :continuity)
        and it.entries[at].event is :test(done)
        and done.reading.continuity == measured
    }

  claim it.survey_after(count).schedule == it.schedule
  claim it.survey_after(it.entries.size) == it.survey()
}

// The same goes for its insulation.
pub proof fn insulation_comes_from_the_log(
  it: Cable,
  count: Size,
  wire: Size,
  measured: InsulationPart,
) {
  require count <= it.entries.size and wire < it.schedule.wires.size
  claim (it.survey_after(count).evidence[wire].insulation == :measured(measured))
    == any at in 0..count {
      is_current_test(it.entries[..count], at, wire, :insulation)
        and it.entries[at].event is :test(done)
        and done.reading.insulation == measured
    }
}

// A part is left to be done again just when a repair has reopened the wire since its last test.
pub proof fn reopened_parts_come_from_the_log(it: Cable, count: Size, wire: Size) {
  require count <= it.entries.size and wire < it.schedule.wires.size

  spec known = it.survey_after(count).evidence[wire]
  claim (known.continuity is :reopened) == is_reopened(it.entries[..count], wire, :continuity)
  claim (known.insulation is :reopened) == is_reopened(it.entries[..count], wire, :insulation)
}

spec fn is_reopened(entries: [log.Entry], wire: Size, part: Part) -> Bool {
  any at in 0..entries.size {
    entries[at].event is :repair(repair)
      and repair.reopened.has(wire)
      and every later in at + 1..entries.size { not terms.is_about(entries[later], wire, part) }
  }
}

// Insulation is outdated just when the requirement has changed since its test.
pub proof fn outdated_results_come_from_the_log(it: Cable, count: Size, wire: Size, at: Size) {
  require count <= it.entries.size and wire < it.schedule.wires.size
  require is_current_test(it.entries[..count], at, wire, :insulation)
  claim it.survey_after(count).is_outdated[wire]
    == terms.predates_requirement(it.entries[..count], at)
}

// Once the requirement has changed to a higher voltage, an accepted wire's insulation has passed
// since.
pub proof fn no_wire_is_accepted_on_an_outdated_result(it: Cable, wire: Size, change: Size) {
  require wire < it.schedule.wires.size and it.survey().standing(wire) == :accepted
  require change < it.entries.size
  require it.entries[change].event is :higher_voltage(_, :requirement_changed)
  claim any at in change + 1..it.entries.size { is_verified_by(it, wire, :insulation, at) }

  an_accepted_wire_was_verified(it, wire, :insulation)
}

pub proof fn sightings_come_from_the_log(it: Cable, count: Size, wire: Size, far: Terminal) {
  require count <= it.entries.size and wire < it.schedule.wires.size
  claim it.survey_after(count).last_seen[wire].has(far)
    == terms.was_last_seen_at(it.entries[..count], wire, far)
}

// Entry `at` is this wire's own pass of this part, and its last test of it. Every repair that
// touched the wire came before it, and was made by someone else.
spec fn is_verified_by(it: Cable, wire: Size, part: Part, at: Size) -> Bool {
  it.entries[at].event is :test(done)
    and done.wire == wire
    and terms.has_passing_part(done.reading, part, it.schedule.wires[wire].far, it.limits())
    and every later in at + 1..it.entries.size { not terms.is_about(it.entries[later], wire, part) }
    and every other in 0..it.entries.size {
      if touched(it, other, wire) {
        other < at and not it.entries[other].stamp.by.is_same(it.entries[at].stamp.by)
      }
    }
}

// Entry `at` is a repair that touched this wire. That's worked out from the schedule and from the
// results that were current then, and not from the repair's own list of what it reopened. A new
// repair also goes by where wires were last seen, but one from an earlier release didn't.
spec fn touched(it: Cable, at: Size, wire: Size) -> Bool {
  it.entries[at].event is :repair(repair)
    and (repair.worked_on.has(wire)
      or terms.is_touched(it.survey_after(at).without_sightings(), repair.worked_on, wire))
}

pub proof fn a_repair_reopened_just_what_it_touched(it: Cable, at: Size, wire: Size) {
  require at < it.entries.size and wire < it.schedule.wires.size
  claim if it.entries[at].event is :repair(repair) {
    if touched(it, at, wire) { repair.reopened.has(wire) }
  }

  claim if it.entries[at].event is :repair(repair) and repair.reopened.has(wire) {
    terms.is_touched(it.survey_after(at), repair.worked_on, wire)
  }

  if it.entries[at].event is :repair(repair) {
    repair_lemmas.sightings_only_add(it.survey_after(at), repair.worked_on, wire)
  }
}

// This holds of both parts.
pub proof fn an_accepted_wire_was_verified(it: Cable, wire: Size, part: Part) {
  require wire < it.schedule.wires.size and it.survey().standing(wire) == :accepted
  claim log.latest(it.entries, wire, part) is some(at) and is_verified_by(it, wire, part, at)

  prove every at in 0..it.entries.size {
    if touched(it, at, wire) { it.entries[at].reopens(wire) }
  } by {
    a_repair_reopened_just_what_it_touched(it, at, wire)
  }
}

spec fn was_last_found_at(it: Cable, wire: Size, far: Terminal) -> Bool {
  any at in 0..it.entries.size {
    is_current_test(it.entries, at, wire, :continuity)
      and it.entries[at].event is :test(done)
      and done.reading.continuity is some(measured)
      and measured.found.has(far)
  }
}

// If another wire's current continuity has it on an accepted wire's terminal, the schedule says so.
pub proof fn no_terminal_is_accepted_twice(it: Cable, wire: Size, other: Size, far: Terminal) {
  require wire < it.schedule.wires.size and other < it.schedule.wires.size and wire != other
  require it.survey().standing(wire) == :accepted
  require was_last_found_at(it, wire, far) and was_last_found_at(it, other, far)
  claim it.schedule.wires[wire].far == far and it.schedule.wires[other].far == far
  claim it.schedule.shared.has(Post { end: :far, terminal: far })
}

pub proof fn no_near_terminal_is_tested_twice(it: Cable, wire: Size, other: Size) {
  require other < wire < it.schedule.wires.size and not it.entries.is_empty()
  require it.schedule.wires[wire].near == it.schedule.wires[other].near
  claim it.schedule.shared.has(Post { end: :near, terminal: it.schedule.wires[wire].near })
}

pub proof fn no_far_terminal_is_tested_twice(it: Cable, wire: Size, other: Size) {
  require other < wire < it.schedule.wires.size and not it.entries.is_empty()
  require it.schedule.wires[wire].far == it.schedule.wires[other].far
  claim it.schedule.shared.has(Post { end: :far, terminal: it.schedule.wires[wire].far })
}

pub proof fn a_signature_covers_every_wire(it: Cable) {
  require it.signer() is not none
  claim it.schedule.wires.size > 0
  claim every wire in 0..it.schedule.wires.size { it.survey().standing(wire) == :accepted }
  claim every entry in it.entries {
    if entry.event is :repair(_) and it.signer() is some(stamp) {
      not entry.stamp.by.is_same(stamp.by)
    }
  }

  earlier = it.entries[..it.entries.size - 1]
  repair_lemmas.signing_changes_nothing(it.schedule, it.first_limits, earlier, it.entries)
}

// That goes for a signature that has since been taken off, too.
pub proof fn every_signature_was_earned(it: Cable, at: Size) {
  require at < it.entries.size and it.entries[at].event == :sign_off
  claim every wire in 0..it.schedule.wires.size { it.survey_after(at).standing(wire) == :accepted }
  claim every entry in it.entries[..at] {
    if entry.event is :repair(_) { not entry.stamp.by.is_same(it.entries[at].stamp.by) }
  }
}

// However names have been corrected, no retest or signature shows its repairer's, or ever has.
pub proof fn no_repair_is_shown_as_verified_by_its_repairer(it: Cable, repair: Size, check: Size) {
  require repair < check < it.entries.size
  require terms.is_check_on(it.entries[check], it.entries[repair])
  require it.entries[check].event is :test(_) | :sign_off
  claim not terms.share_a_name(it.entries, repair, check)
  claim not terms.name_shown(it.entries, repair).is_same(terms.name_shown(it.entries, check))
}

// A correction links its two spellings for good.
pub proof fn a_correction_links_its_spellings(entries: [log.Entry], at: Size, fix: log.Respelling) {
  require at < entries.size and entries[at].event == :respelling(fix)
  claim terms.are_linked(entries, fix.wrong, fix.right)

  if at + 1 < entries.size {
    a_correction_links_its_spellings(entries[..entries.size - 1], at, fix)
  }
}

// Links go both ways, and on through other spellings.
pub proof fn links_lead_on(entries: [log.Entry]) {
  claim every a: Person {
    every b: Person {
      terms.are_linked(entries, a, b) == terms.are_linked(entries, b, a)
    }
  }

  claim every a: Person {
    every b: Person {
      every c: Person {
        if terms.are_linked(entries, a, b) and terms.are_linked(entries, b, c) {
          terms.are_linked(entries, a, c)
        }
      }
    }
  }

  if entries.size > 0 { links_lead_on(entries[..entries.size - 1]) }
}

// A spelling that no correction names is linked to no other.
pub proof fn only_corrections_link(entries: [log.Entry], name: Person) {
  require every entry in entries {
    if entry.event is :respelling(fix) { fix.wrong != name and fix.right != name }
  }

  claim every other: Person { terms.are_linked(entries, other, name) == (other == name) }

  if entries.size > 0 { only_corrections_link(entries[..entries.size - 1], name) }
}

// Cable refuses a test, a signature or new limits from whoever is barred in these ways.
pub proof fn a_repair_bars_every_linked_spelling(entries: [log.Entry], at: Size, who: Person) {
  require at < entries.size and terms.are_linked(entries, entries[at].stamp.by, who)
  claim if entries[at].event is :repair(repair) {
    terms.may_be_a_repairer(entries, who)
      and every wire in repair.reopened { terms.is_barred(entries, who, wire) }
  }
}

// An entry shows the name that was typed until that very spelling is corrected after it.
pub proof fn a_name_is_left_as_it_was_typed(entries: [log.Entry], at: Size) {
  require at < entries.size
  require every later in at + 1..entries.size {
    not (entries[later].event is :respelling(fix) and fix.wrong == entries[at].stamp.by)
  }

  claim terms.name_shown(entries, at) == entries[at].stamp.by

  if at + 1 < entries.size {
    a_name_is_left_as_it_was_typed(entries[..entries.size - 1], at)
  }
}

// A wire's verdict is the first of these that applies.
pub proof fn each_standing_has_its_reason(now: Survey, wire: Size) {
  require wire < now.evidence.size

  spec known = now.evidence[wire]
  spec has_continuity = terms.has_passed(now, wire, :continuity)
  spec has_insulation = terms.has_passed(now, wire, :insulation)
  spec has_intruder = any other in 0..now.evidence.size { terms.is_intruder(now, other, wire) }

  claim now.standing(wire)
    == if terms.has_failed(now, wire, :continuity) or terms.has_failed(now, wire, :insulation) {
      Standing.failed
    } else if known.continuity is :reopened
        or known.insulation is :reopened
        or (has_insulation and now.is_outdated[wire]) {
          Standing.reopened
        } else if has_continuity and has_intruder {
          Standing.on_hold
        } else if has_continuity and has_insulation {
          Standing.accepted
        } else if has_continuity or has_insulation {
          Standing.part_tested
        } else {
          Standing.untested
        }
}

// The rules don't keep their promises by refusing everything.
pub proof fn a_sound_cable_is_complete(it: Survey) {
  require it.evidence.size > 0
  require every wire in 0..it.evidence.size {
    terms.has_passed(it, wire, :continuity)
      and terms.has_passed(it, wire, :insulation)
      and not it.is_outdated[wire]
  }

  claim it.is_complete()
}

pub proof fn a_sound_schedule_can_be_tested(plan: Schedule) {
  require plan.wires.size > 0 and plan.repeated_labels().is_empty()
  require every a, first in plan.wires {
    every b, second in plan.wires {
      a == b
        or ((first.near != second.near
            or plan.shared.has(Post { end: :near, terminal: first.near }))
          and (first.far != second.far or plan.shared.has(Post { end: :far, terminal: first.far })))
    }
  }

  claim plan.is_ready()
}

// A leak is only reported on a value that the meter measured, and not on the end of its range.
pub proof fn a_leak_was_measured(measured: Reading, far: Terminal, limits: Limits) {
  claim measured.faults(far, limits).has(:leaks_to_ground)
    == (measured.insulation is some(values)
      and not values.to_ground.is_off_scale
      and values.to_ground.megohms < limits.least_insulation)
  claim measured.faults(far, limits).has(:leaks_to_wires)
    == (measured.insulation is some(values)
      and not values.to_wires.is_off_scale
      and values.to_wires.megohms < limits.least_insulation)
}

// Whatever anyone's insulation shows, no wire passes while another is found on its terminal, and
// none is called broken or out of place without a continuity result.
pub proof fn insulation_says_nothing_of_where_a_wire_goes(now: Survey, wire: Size, other: Size) {
  require wire < now.evidence.size and other < now.evidence.size
  claim if terms.is_intruder(now, other, wire) and now.continuity(wire) is not none {
    now.standing(wire) is :failed | :reopened | :on_hold
  }

  claim if now.continuity(wire) is none {
    now.found(wire).is_empty()
      and now.standing(wire) is not :accepted | :on_hold
      and every fault in now.faults(wire) {
        fault is :leaks_to_ground | :leaks_to_wires | :out_of_range
      }
  }
}
