// What the words of the rules mean. Claims use these, and the code never does. They call none of
// the code's helpers, so that a slip in a helper can't change a rule along with it.
import ./limits { Limits }
import ./log { Entry }

// The limits in force are those of the last correction, or the first ones if there's been none.
pub spec fn are_in_force(limits: Limits, first_limits: Limits, entries: [Entry]) -> Bool {
  (limits == first_limits and not has_correction_from(entries, 0)) or any at in 0..entries.size {
    entries[at].event == :new_limits(limits) and not has_correction_from(entries, at + 1)
  }
}

spec fn has_correction_from(entries: [Entry], start: Int) -> Bool {
  any at in 0..entries.size { at >= start and entries[at].event is :new_limits(_) }
}

// Entry `at` is a test of this wire, which no later test has replaced and no repair has reopened.
pub spec fn is_current_test(entries: [Entry], at: Size, wire: Size) -> Bool {
  at < entries.size
    and entries[at].event is :test(done)
    and done.wire == wire
    and every later in at + 1..entries.size { not is_about(entries[later], wire) }
}

pub spec fn is_about(entry: Entry, wire: Size) -> Bool {
  match entry.event {
    :test(done) => done.wire == wire
    :repair(repair) => repair.reopened.has(wire)
    :new_limits(_) | :sign_off => false
  }
}
