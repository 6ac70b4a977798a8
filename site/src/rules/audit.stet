// The checks on a cable that's loaded. Names go by the narrower match, since what earlier releases
// accepted has to open. A new entry also has to get past barring.stet.
import ./authors
import ./limits { Limits }
import ./log { Entry, Repair }
import ./person { Person }
import ./schedule { Schedule }
import ./survey { Survey }
import ./terms

// Checks each entry against what was known when it was made, so that a cable isn't taken at its
// word about what a repair reopened, or that a signature was earned.
pub fn is_sound(plan: Schedule, first_limits: Limits, entries: [Entry]) -> Bool {
  every at in 0..entries.size { may_follow(plan, first_limits, entries[..at], entries[at]) }
}

pub fn may_follow(plan: Schedule, first_limits: Limits, earlier: [Entry], entry: Entry) -> Bool {
  match entry.event {
    :test(_) => true
    :repair(repair) => not entry.note.is_blank()
      and not repair.worked_on.is_empty()
      and repair.worked_on.all(wire => wire < plan.wires.size)
      and lists_what_it_disturbed(repair, Survey(plan, first_limits, earlier))
    :new_limits(_) | :higher_voltage(_, _) => not entry.note.is_blank()
    :sign_off => Survey(plan, first_limits, earlier).is_complete()
      and not is_typed_on_a_repair(earlier, entry.stamp.by)
    :respelling(fix) => not entry.note.is_blank()
      and fix.right != fix.wrong
      and authors.all_shown(earlier).has(fix.wrong)
  }
}

// A list that's too long is as bad as one that's too short, since it can wipe out the reading that
// has another wire on hold. The second list is the one that earlier releases wrote, whose
// certificates still have to open.
fn lists_what_it_disturbed(repair: Repair, before: Survey) -> Bool {
  require repair.worked_on.all(wire => wire < before.evidence.size)

  repair.reopened == before.disturbed_by(repair.worked_on)
    or repair.reopened == before.without_sightings().disturbed_by(repair.worked_on)
}

pub fn is_typed_on_a_repair(entries: [Entry], who: Person) -> Bool {
  entries.any(entry => entry.event is :repair(_) and entry.stamp.by.is_same(who))
}

// Whether nobody has tested a wire after repairing it, or signed after any repair of theirs, by any
// spelling that the two entries have had.
pub fn is_independent(entries: [Entry]) -> Bool {
  claim result == terms.is_independent(entries)

  known = authors.spellings_of_each(entries)
  every later in 0..entries.size {
    every earlier in 0..later {
      not (is_retest_or_signature_for(entries[later], entries[earlier])
        and authors.have_narrow_match(known[earlier], known[later]))
    }
  }
}

// A correction of the limits doesn't count here, since earlier releases let a repairer make one.
fn is_retest_or_signature_for(later: Entry, earlier: Entry) -> Bool {
  (later.event is :test(done) and earlier.reopens(done.wire))
    or (later.event is :sign_off and earlier.event is :repair(_))
}
