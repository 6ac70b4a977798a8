// Checks each entry of a log against what was known when it was made, so that a cable which is
// loaded isn't taken at its word about what a repair reopened.
import ./authors
import ./limits { Limits }
import ./log { Entry, Repair }
import ./schedule { Schedule }
import ./survey { Survey }

pub fn is_sound(plan: Schedule, first_limits: Limits, entries: [Entry]) -> Bool {
  every at in 0..entries.size { may_follow(plan, first_limits, entries[..at], entries[at]) }
}

pub fn may_follow(plan: Schedule, first_limits: Limits, earlier: [Entry], entry: Entry) -> Bool {
  match entry.event {
    :test(_) => true
    :repair(repair) => not entry.note.is_blank()
      and not repair.worked_on.is_empty()
      and repair.worked_on.all(wire => wire < plan.wires.size)
      and lists_what_it_disturbed(repair, Survey(plan, first_limits, earlier))
    :new_limits(_) | :higher_voltage(_, _) => not entry.note.is_blank()
    :sign_off => Survey(plan, first_limits, earlier).is_complete()
      and not log.has_repaired_any(earlier, entry.stamp.by)
    :respelling(fix) => not entry.note.is_blank()
      and fix.right != fix.wrong
      and authors.all_shown(earlier).has(fix.wrong)
  }
}

// A list that's too long is as bad as one that's too short, since it can wipe out the reading that
// has another wire on hold. The second list is the one that earlier releases wrote, whose
// certificates still have to open.
fn lists_what_it_disturbed(repair: Repair, before: Survey) -> Bool {
  require repair.worked_on.all(wire => wire < before.evidence.size)

  repair.reopened == before.disturbed_by(repair.worked_on)
    or repair.reopened == before.without_sightings().disturbed_by(repair.worked_on)
}
