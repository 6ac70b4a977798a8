// Who may not make a new entry, because of a repair. This goes by the wider match, and by every
// linked spelling. A cable that's loaded gets only the narrower checks in audit.stet.
import ./authors
import ./links { Links }
import ./log { Entry }
import ./person { Person }
import ./terms

// Returns who made the first repair that bars this person from a wire, or if none is given, from
// the whole cable. Linked spellings count, so a repairer can't correct their way out.
pub fn barred_by(entries: [Entry], who: Person, wire: Size? = none) -> Person? {
  claim (result is not none)
    == if wire is some(one) {
      terms.is_barred(entries, who, one)
    } else {
      terms.may_be_a_repairer(entries, who)
    }

  links = Links(entries)
  for at, entry in entries {
    invariant every seen in 0..at {
      if entries[seen].event is :repair(repair)
          and (if wire is some(one) { repair.reopened.has(one) }) {
        not terms.may_have_made(entries, who, seen)
      }
    }

    is_relevant = if wire is some(one) { entry.reopens(one) } else { entry.event is :repair(_) }
    if is_relevant and links.may_be_one(entry.stamp.by, who) { return authors.shown(entries, at) }
  }

  none
}

pub fn is_barred_from_wire(entries: [Entry], who: Person, wire: Size) -> Bool {
  barred_by(entries, who, wire: wire) is not none
}

// Whether this person may neither sign nor correct the limits.
pub fn is_barred_from_cable(entries: [Entry], who: Person) -> Bool {
  barred_by(entries, who) is not none
}

// Whether this correction of a name would newly match a repair with an entry that its repairer was
// barred from making. Older records have some such matches, which only count if they get closer.
pub fn would_show_own_check(entries: [Entry], correction: Entry) -> Bool {
  claim result == terms.has_new_own_check(entries, entries + [correction])

  after = entries + [correction]
  (was_shown, now_shown) = (authors.spellings_of_each(entries), authors.spellings_of_each(after))
  (was_linked, now_linked) = (Links(entries), Links(after))
  prove every x: Person {
    every y: Person {
      if are_linked_closer(was_linked, now_linked, x, y) returns closer {
        closer == terms.are_linked_closer(entries, after, x, y)
      }
    }
  }

  prove every b in 0..entries.size {
    every a in 0..b {
      are_shown_closer(was_shown, now_shown, a, b) == terms.are_shown_closer(entries, after, a, b)
    }
  }

  any later in 0..entries.size {
    any earlier in 0..later {
      (repairer, checker) = (entries[earlier].stamp.by, entries[later].stamp.by)
      bars_its_author_from(entries[earlier], entries[later])
        and (are_shown_closer(was_shown, now_shown, earlier, later)
          or are_linked_closer(was_linked, now_linked, repairer, checker))
    }
  }
}

fn bars_its_author_from(earlier: Entry, later: Entry) -> Bool {
  match later.event {
    :test(done) => earlier.reopens(done.wire)
    :sign_off | :new_limits(_) | :higher_voltage(_, _) => earlier.event is :repair(_)
    :repair(_) | :respelling(_) => false
  }
}

// Links alone would miss an older record whose repair and check are linked already, but don't yet
// show one name.
fn are_shown_closer(was: [List<Person>], now: [List<Person>], a: Size, b: Size) -> Bool {
  (authors.have_wide_match(now[a], now[b]) and not authors.have_wide_match(was[a], was[b]))
    or (authors.have_narrow_match(now[a], now[b]) and not authors.have_narrow_match(was[a], was[b]))
}

// The names shown alone would miss a link through a third spelling, which neither entry shows.
fn are_linked_closer(was: Links, now: Links, x: Person, y: Person) -> Bool {
  (now.may_be_one(x, y) and not was.may_be_one(x, y))
    or (now.are_one(x, y) and not was.are_one(x, y))
}
