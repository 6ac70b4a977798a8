// One cable's schedule and log. Every change goes through the methods here, and a saved cable is
// checked against the same claims as it's read.
import json { Json }
import ./audit
import ./authors
import ./barring
import ./confirmation { Confirmation }
import ./limits { Limits }
import ./log { Entry, Event, Repair, Respelling, Stamp, Test, WhyHigher }
import ./name_lemmas
import ./person { Person }
import ./reading { Part, Reading }
import ./repair_lemmas
import ./schedule { Label, Schedule }
import ./survey { Standing, Survey }
import ./terms

pub data Details {
  name: Label,
  project: Text = "",
  near_end: Text = "",
  far_end: Text = "",
  instruments: Text = "",
}

pub type Cable {
  pub readonly details: Details,
  pub readonly schedule: Schedule,
  pub readonly first_limits: Limits,
  pub readonly entries: List<Entry>,
  pub readonly is_practice: Bool,
}
  claim @entries.is_empty() or @schedule.is_ready()
  claim every entry in @entries { entry.names_only_wires_below(@schedule.wires.size) }
  claim audit.is_independent(@entries)
  claim audit.is_sound(@schedule, @first_limits, @entries)
  // Nothing is ever taken out of the log, and the schedule that it refers to never changes.
  claim every method { keeps_record(self, old self) }
  // No new test or signature comes from a name that may be the repairer's.
  claim every method except [catch_up] {
    every at in old @entries.size..@entries.size {
      terms.is_at_arms_length(@entries[..at], @entries[at])
    }
  }
  // Whatever changes the limits, it isn't done under a name that may be a repairer's.
  claim every method except [catch_up] {
    if old @entries.size > 0 and @limits() != old @limits() {
      @entries.size == old @entries.size + 1
        and @entries.last() is some(last)
        and not terms.may_be_a_repairer(old @entries, last.stamp.by)
    }
  }
  // Insulation is never carried over to a higher test voltage without a word on whether it stands.
  claim every method except [catch_up] {
    if terms.has_insulation_result(old @entries)
        and @limits().test_volts > (old @limits()).test_volts {
      @entries.last() is some(last) and last.event is not :new_limits(_)
    }
  }
  // No new result rests on a range that's too short to judge it.
  claim every method except [catch_up] {
    every entry in @entries[old @entries.size..] {
      if entry.event is :test(done) and done.reading.insulation is some(values) {
        not terms.has_short_range(values, old @limits())
      }
    }
  }
  // A signature stays with the details that were signed for.
  claim every method {
    if log.signer(old @entries) is not none and @entries.size == old @entries.size {
      @details == old @details
    }
  }

pub Cable is Json

pub spec fn keeps_record(after: Cable, before: Cable) -> Bool {
  after.entries.size >= before.entries.size
    and after.entries[..before.entries.size] == before.entries
    and after.is_practice == before.is_practice
    and (before.entries.is_empty()
      or (after.schedule == before.schedule and after.first_limits == before.first_limits))
}

// Whether the one difference between two cables is this entry, at the end of the log.
spec fn has_logged(after: Cable, before: Cable, entry: Entry) -> Bool {
  after.entries == before.entries + [entry]
    and after.details == before.details
    and after.schedule == before.schedule
    and after.first_limits == before.first_limits
}

pub table Refusal  | message: Str {
  schedule_unready | "The schedule has to be finished first."
  schedule_locked  | "The schedule can't change once testing has begun."
  no_such_wire     | "That wire isn't in the schedule."
  no_wires_named   | "Choose the wires that were worked on."
  own_repair       | "Whoever made a repair can't verify it. Hand over to someone else."
  own_limits       | "Whoever made a repair can't correct the limits. Hand over to someone else."
  unconfirmed      | "Confirm that you're none of the repairers."
  needs_choice     | "Choose why the test voltage is going up."
  short_range      | "A > reading that's under the limit shows nothing. A higher range is needed."
  no_account       | "Say what was done."
  needs_reason     | "Add a note that says why."
  incomplete       | "Every wire has to pass before the certificate is signed."
  signed           | "The certificate has already been signed."
  no_such_name     | "No entry is under that spelling any more."
  same_spelling    | "That's the same spelling. Type the right one."
  why_respelled    | "Say why the name is being corrected."
  own_check        | "That would show a repairer testing their own repair, or signing or correcting the limits after it. Nobody may do that, so this name can't be corrected to that one."
  different_log    | "That file doesn't have all of this cable's log."
}

pub fn Cable.new(
  details: Details,
  limits: Limits,
  plan: Schedule = Schedule {},
  is_practice: Bool = false,
) -> Cable {
  Cable { details, schedule: plan, first_limits: limits, entries: [], is_practice }
}

pub fn Cable.survey(self) -> Survey { Survey(@schedule, @first_limits, @entries) }

// The survey as it was when the log had only `count` entries.
pub fn Cable.survey_after(self, count: Size) -> Survey {
  require count <= @entries.size
  claim never panics

  Survey(@schedule, @first_limits, @entries[..count])
}

pub fn Cable.limits(self) -> Limits { log.limits_after(@entries, @first_limits) }

pub fn Cable.limits_before(self, at: Size) -> Limits {
  require at <= @entries.size
  claim never panics

  log.limits_after(@entries[..at], @first_limits)
}

pub fn Cable.signer(self) -> Stamp? {
  claim if result is some(stamp) {
    @entries.last() is some(last) and last.event == :sign_off and last.stamp == stamp
  } else {
    @entries.last()?.event != Event.sign_off
  }

  log.signer(@entries)
}

// Whether this is the same cable as `earlier`, with all of its log and more.
pub fn Cable.continues(self, earlier: Cable) -> Bool {
  claim result
    == (keeps_record(self, earlier)
      and @details.name == earlier.details.name
      and 0 < earlier.entries.size < @entries.size)

  @details.name == earlier.details.name
    and @schedule == earlier.schedule
    and @first_limits == earlier.first_limits
    and @is_practice == earlier.is_practice
    and 0 < earlier.entries.size < @entries.size
    and @entries[..earlier.entries.size] == earlier.entries
}

// Whether `other` is a copy of this cable, and has entries that this one doesn't. Copies are known
// by their first entry, or by their name if they parted before testing began.
pub fn Cable.is_behind(self, other: Cable) -> Bool {
  claim if other.continues(self) { result }
  claim if keeps_record(self, other) { not result }

  is_namesake = @details.name == other.details.name and @details.project == other.details.project
  (@entries.first() == other.entries.first() or (is_namesake and not @is_practice))
    and @schedule == other.schedule
    and (other.entries.size > @entries.size or @entries[..other.entries.size] != other.entries)
}

// Takes on what has been added to a copy of this cable. The details come too, since any signature
// in the copy was given for those.
pub fn Cable.catch_up(edit self, later: Cable) {
  claim succeeds == later.continues(old self)
  claim if succeeds { self == later } else { identical(self, old self) }

  if not later.continues(self) { fail Refusal.different_log }
  @details = later.details
  @entries = later.entries
}

pub fn Cable.set_details(edit self, details: Details) {
  claim succeeds == (old @signer() is none)
  claim @details == if succeeds { details } else { old @details }
  claim @entries == old @entries
    and @schedule == old @schedule
    and @first_limits == old @first_limits

  if @signer() is not none { fail Refusal.signed }
  @details = details
}

pub fn Cable.set_schedule(edit self, plan: Schedule) {
  claim succeeds == old @entries.is_empty()
  claim if succeeds { @schedule == plan } else { identical(self, old self) }

  if not @entries.is_empty() { fail Refusal.schedule_locked }
  @schedule = plan
}

pub fn Cable.set_first_limits(edit self, limits: Limits) {
  claim succeeds == old @entries.is_empty()
  claim if succeeds { @limits() == limits } else { identical(self, old self) }

  if not @entries.is_empty() { fail Refusal.needs_reason }
  @first_limits = limits
}

// Whether a correction to this test voltage has to say if the insulation so far stands.
pub fn Cable.needs_choice(self, volts: Int) -> Bool {
  claim result == (terms.has_insulation_result(@entries) and volts > @limits().test_volts)

  volts > @limits().test_volts
    and @entries.any(entry => entry.event is :test(done) and done.reading.has(:insulation))
}

// Once testing has begun, new limits can turn a fail into a pass, so they go in the log, and can't
// come from anyone who made a repair.
pub fn Cable.correct_limits(
  edit self,
  limits: Limits,
  stamp: Stamp,
  reason: Str,
  confirmed: Confirmation = Confirmation {},
  why_higher: WhyHigher? = none,
) {
  spec is_raised = old @needs_choice(limits.test_volts)
  spec kind = if is_raised and why_higher is some(why) {
    Event.higher_voltage(limits, why)
  } else {
    Event.new_limits(limits)
  }

  spec entry = Entry { stamp, event: kind, note: reason }
  spec is_allowed = old (@schedule.is_ready()
    and not terms.may_be_a_repairer(@entries, stamp.by)
    and terms.has_confirmed_for_all(@entries, stamp.by, confirmed)
    and not reason.is_blank())
  claim succeeds == (is_allowed and not (is_raised and why_higher is none))
  claim if succeeds { has_logged(self, old self, entry) } else { identical(self, old self) }

  // Every reading is kept, to be judged by the new limits.
  claim if succeeds {
    @limits() == limits and @survey().evidence == (old @survey()).evidence
  }

  // A changed requirement leaves no wire accepted. Any other correction outdates no result, and
  // brings none back.
  claim if succeeds {
    every wire in 0..@schedule.wires.size {
      if is_raised and why_higher == WhyHigher.requirement_changed {
        @survey().standing(wire) != :accepted
      } else {
        @survey().is_outdated[wire] == (old @survey()).is_outdated[wire]
      }
    }
  }

  if not @schedule.is_ready() { fail Refusal.schedule_unready }
  if barring.is_barred_from_cable(@entries, stamp.by) { fail Refusal.own_limits }
  if not confirmed.covers(stamp.by, authors.repairers(@entries)) { fail Refusal.unconfirmed }
  if reason.is_blank() { fail Refusal.needs_reason }
  event: Event = if @needs_choice(limits.test_volts) {
    :higher_voltage(limits, why_higher else fail Refusal.needs_choice)
  } else {
    :new_limits(limits)
  }

  @entries.push(Entry { stamp, event, note: reason })
}

// A part that has failed seldom mends itself. Asking why discourages a repair that isn't recorded.
pub fn Cable.needs_reason(self, wire: Size, measured: Reading) -> Bool {
  require wire < @schedule.wires.size

  spec far = @schedule.wires[wire].far
  claim result == any part: Part {
    terms.has_failed(@survey(), wire, part)
      and terms.has_passing_part(measured, part, far, @limits())
  }

  now = @survey()
  Part.all.any(part => {
    now.has_failed(wire, part) and measured.passes_part(part, now.intended(wire), now.limits)
  })
}

pub fn Cable.record_test(
  edit self,
  wire: Size,
  measured: Reading,
  stamp: Stamp,
  note: Str = "",
  confirmed: Confirmation = Confirmation {},
) {
  spec is_allowed = old (@schedule.is_ready()
    and wire < @schedule.wires.size
    and not terms.is_barred(@entries, stamp.by, wire)
    and terms.has_confirmed_for(@entries, stamp.by, confirmed, wire)
    and not (measured.insulation is some(values) and terms.has_short_range(values, @limits()))
    and not (note.is_blank() and @needs_reason(wire, measured)))
  claim succeeds == is_allowed
  spec entry = Entry { stamp, event: :test(Test { wire, reading: measured }), note }
  claim if succeeds { has_logged(self, old self, entry) } else { identical(self, old self) }

  // Each part that it has is now that wire's, and no other wire's. A part that it lacks is left as
  // it was.
  claim if succeeds {
    if measured.continuity is some(path) {
      @survey().evidence[wire].continuity == :measured(path)
    } else {
      @survey().evidence[wire].continuity == (old @survey()).evidence[wire].continuity
    }
  }

  claim if succeeds {
    if measured.insulation is some(values) {
      @survey().evidence[wire].insulation == :measured(values) and not @survey().is_outdated[wire]
    } else {
      @survey().evidence[wire].insulation == (old @survey()).evidence[wire].insulation
        and @survey().is_outdated[wire] == (old @survey()).is_outdated[wire]
    }
  }

  claim every other in 0..@schedule.wires.size {
    other == wire or @survey().evidence[other] == (old @survey()).evidence[other]
  }

  if not @schedule.is_ready() { fail Refusal.schedule_unready }
  if wire >= @schedule.wires.size { fail Refusal.no_such_wire }
  if barring.is_barred_from_wire(@entries, stamp.by, wire) { fail Refusal.own_repair }
  if not confirmed.covers(stamp.by, authors.repairers_of(@entries, [wire])) {
    fail Refusal.unconfirmed
  }

  if measured.has_short_range(@limits()) { fail Refusal.short_range }
  if note.is_blank() and @needs_reason(wire, measured) { fail Refusal.needs_reason }
  spec earlier = @entries
  @entries.push(Entry { stamp, event: :test(Test { wire, reading: measured }), note })
  prove log.requirement_start(@entries) == log.requirement_start(earlier)
  proof name_lemmas.stays_independent(earlier, @entries, entry)
}

pub fn Cable.record_repair(edit self, worked_on: [Size], stamp: Stamp, work: Str) {
  spec is_allowed = old @schedule.is_ready()
    and worked_on.size > 0
    and worked_on.all(wire => wire < old @schedule.wires.size)
    and not work.is_blank()
  claim succeeds == is_allowed
  claim if fails { identical(self, old self) }
  claim if succeeds {
    @entries.last() is some(last)
      and last.event is :repair(done)
      and done.worked_on == worked_on
      and has_logged(self, old self, Entry { stamp, event: :repair(done), note: work })
  }

  // It reopens the wires that it touches, and the rest keep their readings and their verdicts.
  claim if succeeds {
    every wire in 0..@schedule.wires.size {
      if worked_on.has(wire) or terms.is_touched(old @survey(), worked_on, wire) {
        @survey().standing(wire) == :reopened
      } else {
        @survey().evidence[wire] == (old @survey()).evidence[wire]
          and @survey().standing(wire) == (old @survey()).standing(wire)
      }
    }
  }

  // No pass outlasts work on a wire that the log last had on its terminal.
  claim if succeeds {
    every worked in worked_on {
      every wire in 0..@schedule.wires.size {
        if terms.was_last_seen_at(old @entries, worked, @schedule.wires[wire].far) {
          @survey().standing(wire) != :accepted
        }
      }
    }
  }

  // No wire comes to be accepted because of a repair alone.
  claim every wire in 0..@schedule.wires.size {
    if @survey().standing(wire) == :accepted { (old @survey()).standing(wire) == :accepted }
  }

  if not @schedule.is_ready() { fail Refusal.schedule_unready }
  if worked_on.is_empty() { fail Refusal.no_wires_named }
  if worked_on.any(wire => wire >= @schedule.wires.size) { fail Refusal.no_such_wire }
  if work.is_blank() { fail Refusal.no_account }
  before = @survey()
  repair = Repair { worked_on, reopened: before.disturbed_by(worked_on) }
  spec (earlier, recorded) = (@entries, repair)
  @entries.push(Entry { stamp, event: :repair(repair), note: work })
  proof repair_lemmas.only_reopens(@schedule, @first_limits, earlier, @entries, recorded)
  prove repair_lemmas.is_after_repair(@survey(), before, worked_on)
  prove every wire in 0..@schedule.wires.size {
    @survey().standing(wire)
      == if terms.is_touched(before, worked_on, wire) {
        Standing.reopened
      } else {
        before.standing(wire)
      }
  } by {
    repair_lemmas.keeps_standing(@survey(), before, worked_on, wire)
  }

  prove every worked in worked_on {
    every wire in 0..@schedule.wires.size {
      if terms.was_last_seen_at(earlier, worked, @schedule.wires[wire].far) {
        before.last_seen[worked].has(@schedule.wires[wire].far)
          and terms.is_touched(before, worked_on, wire)
      }
    }
  }
}

// A repairer may do this too, since it lifts no bar.
pub fn Cable.correct_name(edit self, fix: Respelling, stamp: Stamp, reason: Str) {
  spec entry = Entry { stamp, event: :respelling(fix), note: reason }
  spec is_shown = any at in 0..old @entries.size { terms.name_shown(old @entries, at) == fix.wrong }
  claim succeeds
    == (is_shown
      and fix.right != fix.wrong
      and not reason.is_blank()
      and not terms.has_new_own_check(old @entries, old @entries + [entry]))
  claim if succeeds { has_logged(self, old self, entry) } else { identical(self, old self) }

  // Each earlier entry under just that spelling shows the right one, and the rest are as they were.
  claim if succeeds {
    every at in 0..old @entries.size {
      was = terms.name_shown(old @entries, at)
      terms.name_shown(@entries, at) == if was == fix.wrong { fix.right } else { was }
    }
  }

  // No reading, limit or verdict changes, and a signature comes off.
  claim @survey() == old @survey()
  claim if succeeds { @signer() is none }

  // It links no check to its repair, unless the log already showed them to be one person's.
  claim every later in 0..old @entries.size {
    every earlier in 0..later {
      (repairer, checker) = (old @entries[earlier].stamp.by, old @entries[later].stamp.by)
      if terms.is_check_on(old @entries[later], old @entries[earlier])
          and terms.are_linked(@entries, repairer, checker) {
        terms.are_one(old @entries, repairer, checker)
      }
    }
  }

  // Nobody is freed to check their own repair.
  claim every who: Person {
    if terms.may_be_a_repairer(old @entries, who) { terms.may_be_a_repairer(@entries, who) }
  }

  claim every who: Person {
    every wire in 0..@schedule.wires.size {
      if terms.is_barred(old @entries, who, wire) { terms.is_barred(@entries, who, wire) }
    }
  }

  if not authors.all_shown(@entries).has(fix.wrong) { fail Refusal.no_such_name }
  if fix.right == fix.wrong { fail Refusal.same_spelling }
  if reason.is_blank() { fail Refusal.why_respelled }
  correction = Entry { stamp, event: :respelling(fix), note: reason }
  if barring.would_show_own_check(@entries, correction) { fail Refusal.own_check }
  spec earlier = @entries
  @entries.push(correction)
  proof name_lemmas.links_only_add(earlier, @entries, entry)
  prove every x: Person {
    every y: Person {
      if terms.are_linked(@entries, x, y) and not terms.are_one(earlier, x, y) {
        terms.are_linked_closer(earlier, @entries, x, y)
      }
    }
  }
}

// A signature vouches for every repair, so it can't come from anyone who made one.
pub fn Cable.sign(edit self, stamp: Stamp, confirmed: Confirmation = Confirmation {}) {
  claim succeeds
    == old (@signer() is none
      and @survey().is_complete()
      and not terms.may_be_a_repairer(@entries, stamp.by)
      and terms.has_confirmed_for_all(@entries, stamp.by, confirmed))
  claim if succeeds { @signer() == stamp }
  spec entry = Entry { stamp, event: :sign_off }
  claim if succeeds { has_logged(self, old self, entry) } else { identical(self, old self) }

  if @signer() is not none { fail Refusal.signed }
  if not @survey().is_complete() { fail Refusal.incomplete }
  if barring.is_barred_from_cable(@entries, stamp.by) { fail Refusal.own_repair }
  if not confirmed.covers(stamp.by, authors.repairers(@entries)) { fail Refusal.unconfirmed }
  spec earlier = @entries
  prove not audit.is_typed_on_a_repair(earlier, stamp.by)
  @entries.push(Entry { stamp, event: :sign_off })
  proof name_lemmas.stays_independent(earlier, @entries, entry)
}
