// What has to be true of the readings for each finding to be made. None of this calls the code
// of the diagnosis.
import ./diagnosis { Cause, Finding }
import ./limits { Limits }
import ./survey { Survey }
import ./terms { is_stray, shows, was_found_at }

pub spec fn is_in(found: [Finding], wire: Size) -> Bool {
  any finding in found { finding.wires.has(wire) }
}

pub spec fn is_named(found: [Finding], wire: Size, cause: Cause) -> Bool {
  any finding in found { finding.cause == cause and finding.wires.has(wire) }
}

pub spec fn is_called_swapped(found: [Finding], wire: Size) -> Bool {
  is_named(found, wire, :swapped) or is_named(found, wire, :crossed_pairs)
}

// Where wires share a terminal, it may not be clear which of them has been swapped.
pub spec fn is_plain_swap(now: Survey, a: Size, b: Size) -> Bool {
  are_swapped(now, a, b) and every other in 0..now.evidence.size {
    far = now.schedule.wires[other].far
    (other == a or far != now.schedule.wires[a].far)
      and (other == b or far != now.schedule.wires[b].far)
  }
}

pub spec fn names_each_swap(now: Survey, found: [Finding]) -> Bool {
  every a in 0..now.evidence.size {
    every b in 0..now.evidence.size {
      if is_plain_swap(now, a, b) { is_called_swapped(found, a) }
    }
  }
}

// Every wire of this one's row has moved by `steps`, and the row has more than one terminal.
pub spec fn has_row_moved(now: Survey, wire: Size, steps: Int) -> Bool {
  (every other in 0..now.evidence.size {
    if are_in_same_row(now, wire, other) { has_moved(now, other, steps) }
  })
    and any other in 0..now.evidence.size {
      are_in_same_row(now, wire, other)
        and now.schedule.wires[other].far != now.schedule.wires[wire].far
    }
}

pub spec fn names_each_shift(now: Survey, found: [Finding], steps: Int) -> Bool {
  every wire in 0..now.evidence.size {
    if has_row_moved(now, wire, steps) { is_named(found, wire, :shifted(steps, true)) }
  }
}

pub spec fn are_borne_out(now: Survey, found: [Finding]) -> Bool {
  every finding in found { is_borne_out(now, finding) }
}

pub spec fn is_borne_out(now: Survey, finding: Finding) -> Bool {
  wires = finding.wires
  wires.size > 0 and are_wires(now, wires) and match finding.cause {
    :crossed_pairs => wires.size == 4
      and is_pair(wires[0], wires[1])
      and is_pair(wires[2], wires[3])
      and are_swapped(now, wires[0], wires[2])
      and are_swapped(now, wires[1], wires[3])
    :swapped => wires.size == 2 and are_swapped(now, wires[0], wires[1])
    :shifted(steps, is_whole_row) =>
      is_shift(now, wires, steps) and is_whole_row == is_row(now, wires)
    :doubled => wires.size > 1
      and terms.is_good(now, wires[0])
      and every at in 1..wires.size { terms.is_intruder(now, wires[at], wires[0]) }
    :misplaced => every wire in wires { is_stray(now, wire) }
    :touching => every wire in wires {
      any other in wires { is_touched_by(now, wire, other) }
    }
    :broken => every wire in wires { shows(now, wire, :broken) }
    :wrong_length(length) => every wire in wires {
      not reads_within(now, wire, now.limits)
        and reads_within(now, wire, Limits { ..now.limits, length })
    }
    :high_resistance => every wire in wires { shows(now, wire, :high_resistance) }
    :low_resistance => every wire in wires { shows(now, wire, :low_resistance) }
    :leaks_to_ground => every wire in wires { shows(now, wire, :leaks_to_ground) }
    :leaks_to_wires => every wire in wires { shows(now, wire, :leaks_to_wires) }
    :out_of_range => every wire in wires { shows(now, wire, :out_of_range) }
  }
}

pub spec fn are_wires(now: Survey, wires: [Size]) -> Bool {
  every wire in wires { wire < now.evidence.size }
}

spec fn is_pair(first: Size, second: Size) -> Bool { first % 2 == 0 and second == first + 1 }

pub spec fn are_swapped(now: Survey, a: Size, b: Size) -> Bool {
  has_taken(now, a, b) and has_taken(now, b, a)
}

// The wire comes out at the other's terminal, in place of its own, and nowhere else.
pub spec fn has_taken(now: Survey, wire: Size, other: Size) -> Bool {
  is_stray(now, wire) and was_found_at(now, wire, now.schedule.wires[other].far)
}

// The wires are in one row, and those of at least two terminals have moved along it. Any other has
// been pushed off its terminal by one of those, and has wrapped round to where one of them was.
pub spec fn is_shift(now: Survey, wires: [Size], steps: Int) -> Bool {
  (steps == 1 or steps == -1)
    and are_in_one_row(now, wires)
    and (any a in wires {
      any b in wires {
        has_moved(now, a, steps)
          and has_moved(now, b, steps)
          and now.schedule.wires[a].far != now.schedule.wires[b].far
      }
    })
    and every wire in wires {
      has_moved(now, wire, steps) or has_wrapped(now, wire, wires, steps)
    }
}

pub spec fn has_moved(now: Survey, wire: Size, steps: Int) -> Bool {
  own = now.schedule.wires[wire].far
  now.evidence[wire].continuity is :measured(measured)
    and measured.found is [only]
    and only.row == own.row
    and only.number == own.number + steps
}

pub spec fn has_wrapped(now: Survey, wire: Size, wires: [Size], steps: Int) -> Bool {
  (any last in wires { has_moved(now, last, steps) and has_taken(now, last, wire) })
    and any first in wires { has_moved(now, first, steps) and has_taken(now, wire, first) }
}

pub spec fn are_in_one_row(now: Survey, wires: [Size]) -> Bool {
  every a in wires {
    every b in wires { are_in_same_row(now, a, b) }
  }
}

// No wire of their row is missing from these.
pub spec fn is_row(now: Survey, wires: [Size]) -> Bool {
  every wire in wires {
    every other in 0..now.evidence.size {
      if are_in_same_row(now, wire, other) { wires.has(other) }
    }
  }
}

pub spec fn are_in_same_row(now: Survey, a: Size, b: Size) -> Bool {
  now.schedule.wires[a].far.row == now.schedule.wires[b].far.row
}

// `other` comes out at several terminals, and this wire is on one of them, and has failed or is
// held. A wire that has no continuity result is taken to be where the schedule has it.
pub spec fn is_touched_by(now: Survey, wire: Size, other: Size) -> Bool {
  shows(now, other, :touching)
    and if now.evidence[wire].continuity is :measured(measured) {
      (not terms.is_good(now, wire) or terms.is_held(now, wire))
        and any far in measured.found { was_found_at(now, other, far) }
    } else {
      was_found_at(now, other, now.schedule.wires[wire].far)
    }
}

pub spec fn reads_within(now: Survey, wire: Size, limits: Limits) -> Bool {
  now.evidence[wire].continuity is :measured(measured)
    and measured.resistance is some(ohms)
    and limits.band().low <= ohms <= limits.band().high
}

// Nobody is sent to repair a wire that has passed.
pub proof fn no_accepted_wire_is_blamed(now: Survey, finding: Finding, wire: Size) {
  require is_borne_out(now, finding) and finding.wires.has(wire)
  claim now.standing(wire) != :accepted
}
