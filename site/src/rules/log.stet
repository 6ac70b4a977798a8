// The log of all that has been done to a cable. What came after what is settled by the order of its
// entries, and never by their times, since a device's clock can be wrong.
import json { Json }
import ./limits { Limits }
import ./person { Name }
import ./reading { Reading }

pub data Test { wire: Size, reading: Reading }

// `reopened` has the wires that were worked on, and any others that the work disturbed.
pub data Repair { worked_on: List<Size>, reopened: List<Size> }

pub type Event = test(Test) | repair(Repair) | new_limits(Limits) | sign_off

// Who is making an entry, and when.
pub data Stamp { by: Name, at: Moment }

pub data Entry { stamp: Stamp, event: Event, note: Text = "" }
pub Entry is Json

pub fn Entry.reading_of(self, wire: Int) -> Reading? {
  if @event is :test(done) and done.wire == wire { done.reading } else { none }
}

pub fn Entry.tests(self, wire: Int) -> Bool { @event is :test(done) and done.wire == wire }

pub fn Entry.reopens(self, wire: Int) -> Bool {
  @event is :repair(repair) and repair.reopened.any(other => other == wire)
}

// Returns the position of the last test or repair of a wire.
pub fn latest(entries: [Entry], wire: Int) -> Size? {
  entries.find_last_where(entry => entry.tests(wire) or entry.reopens(wire))
}

// Whether this person made any repair that touched the wire.
pub fn has_repaired(entries: [Entry], name: Str, wire: Int) -> Bool {
  entries.any(entry => entry.reopens(wire) and person.is_same(entry.stamp.by, name))
}

pub fn has_repaired_any(entries: [Entry], name: Str) -> Bool {
  entries.any(entry => entry.event is :repair(_) and person.is_same(entry.stamp.by, name))
}

pub fn limits_after(entries: [Entry], first_limits: Limits) -> Limits {
  last_change = entries.last_where(entry => entry.event is :new_limits(_))
  if last_change?.event is some(:new_limits(changed)) { changed } else { first_limits }
}
