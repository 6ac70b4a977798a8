// The log of all that has been done to a cable. What came after what is settled by the order of its
// entries, and never by their times, since a device's clock can be wrong.
import json { Json }
import ./limits { Limits }
import ./person { Person }
import ./reading { Part, Reading }
import ./terminal { Terminal }
import ./terms

pub data Test { wire: Size, reading: Reading }

// `reopened` has the wires that were worked on, and any others that the work disturbed.
pub data Repair { worked_on: List<Size>, reopened: List<Size> }

// A correction of a name. Earlier entries keep what was typed, and are shown with it applied.
pub data Respelling { wrong: Person, right: Person }

// Earlier insulation was tested at the higher voltage if the setup was wrong, and not otherwise.
pub type WhyHigher = setup_was_wrong | requirement_changed

// `higher_voltage` is a correction that raises the test voltage once there are insulation results.
// It's a case of its own so that an earlier release turns the cable away, and doesn't pass outdated
// results.
pub type Event =
  | test(Test)
  | repair(Repair)
  | new_limits(Limits)
  | higher_voltage(Limits, WhyHigher)
  | sign_off
  | respelling(Respelling)

// Who is making an entry, as they typed it, and when. `authors.shown` gives the name to show.
pub data Stamp { by: Person, at: Moment }

pub data Entry { stamp: Stamp, event: Event, note: Text = "" }
pub Entry is Json

pub fn Entry.tests(self, wire: Int, part: Part) -> Bool {
  @event is :test(done) and done.wire == wire and done.reading.has(part)
}

pub fn Entry.reopens(self, wire: Int) -> Bool {
  @event is :repair(repair) and repair.reopened.any(other => other == wire)
}

pub fn Entry.names_only_wires_below(self, count: Size) -> Bool {
  match @event {
    :test(done) => done.wire < count
    :repair(repair) => repair.reopened.all(wire => wire < count)
      and repair.worked_on.all(wire => repair.reopened.has(wire))
    :new_limits(_) | :higher_voltage(_, _) | :sign_off | :respelling(_) => true
  }
}

// Returns the position of the last test of this part of a wire, or of a repair since.
pub fn latest(entries: [Entry], wire: Int, part: Part) -> Size? {
  entries.find_last_where(entry => entry.tests(wire, part) or entry.reopens(wire))
}

// Returns the position of the last test or repair of a wire.
pub fn latest_of_any(entries: [Entry], wire: Int) -> Size? {
  Part.all.filter_map(part => latest(entries, wire, part)).max()
}

// Returns `latest` for each of the first `count` wires, in one pass.
pub fn latest_of_each(entries: [Entry], count: Size, part: Part) -> List<Size?> {
  claim result.size == count
    and every wire in 0..count { result[wire] == latest(entries, wire, part) }

  var found = List<Size?>.filled(count, none)
  for at, entry in entries {
    match entry.event {
      :test(done) => if done.wire < count and done.reading.has(part) { found[done.wire] = at }
      :repair(repair) => for done, wire in repair.reopened {
        invariant found.size == count and every other in 0..count {
          found[other]
            == if repair.reopened[..done].has(other) {
              some(at)
            } else {
              latest(entries[..at], other, part)
            }
        }

        if wire < count { found[wire] = at }
      }
      :new_limits(_) | :higher_voltage(_, _) | :sign_off | :respelling(_) => {}
    }
  }

  found
}

// Returns the terminals from the last test that found the wire anywhere.
pub fn last_seen(entries: [Entry], wire: Size) -> List<Terminal> {
  claim every far: Terminal {
    result.has(far) == terms.was_last_seen_at(entries, wire, far)
  }

  at = entries.find_last_where(entry => entry.finds(wire)) else return []
  if entries[at].event is :test(done) and done.reading.continuity is some(measured) {
    measured.found
  } else {
    panic("only a test of continuity finds")
  }
}

fn Entry.finds(self, wire: Size) -> Bool {
  @event is :test(done)
    and done.wire == wire
    and done.reading.continuity is some(measured)
    and not measured.found.is_empty()
}

pub fn limits_after(entries: [Entry], first_limits: Limits) -> Limits {
  position =
    entries.find_last_where(entry => entry.corrected_limits() is not none) else return first_limits
  entries[position].corrected_limits() else first_limits
}

fn Entry.corrected_limits(self) -> Limits? {
  match @event {
    :new_limits(changed) | :higher_voltage(changed, _) => changed
    :test(_) | :repair(_) | :sign_off | :respelling(_) => none
  }
}

// Returns where the requirement last changed to a higher voltage, or 0 if it never has. No
// insulation from before there can pass.
pub fn requirement_start(entries: [Entry]) -> Size {
  claim every at in 0..entries.size { (at < result) == terms.predates_requirement(entries, at) }

  entries.find_last_where(entry => entry.event is :higher_voltage(_, :requirement_changed)) else 0
}

// A signature only stands until something else is recorded.
pub fn signer(entries: [Entry]) -> Stamp? {
  last = try entries.last()
  if last.event is :sign_off { last.stamp } else { none }
}
