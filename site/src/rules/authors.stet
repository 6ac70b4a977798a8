// Who made each entry. An entry keeps the name that was typed, and shows it as since corrected.
import ./log { Entry, Respelling }
import ./person { Person }
import ./terms

// Returns what the name is corrected to, if it's the very spelling that was wrong.
fn corrected(name: Person, fix: Respelling) -> Person? {
  if name == fix.wrong { fix.right } else { none }
}

// Returns each name that entry `at` has shown, from the one that was typed to the one it shows now.
pub fn spellings(entries: [Entry], at: Size) -> List<Person> {
  require at < entries.size
  claim result == terms.spellings(entries, at)

  var known: List<Person> = [entries[at].stamp.by]
  for later in at + 1..entries.size {
    if entries[later].event is :respelling(fix)
        and corrected(known[known.size - 1], fix) is some(right) {
      known.push(right)
    }
  }

  known
}

pub fn spellings_of_each(entries: [Entry]) -> List<List<Person>> {
  claim result.size == entries.size
    and every at in 0..entries.size { result[at] == terms.spellings(entries, at) }

  List.filled_by(entries.size, at => spellings(entries, at))
}

// These two compare the spellings of one entry with those of another.
pub fn have_narrow_match(ours: [Person], theirs: [Person]) -> Bool {
  ours.any(name => theirs.any(other => name.is_same(other)))
}

pub fn have_wide_match(ours: [Person], theirs: [Person]) -> Bool {
  ours.any(name => theirs.any(other => name.may_be(other)))
}

// Returns who made entry `at`, as that's spelled now.
pub fn shown(entries: [Entry], at: Size) -> Person {
  require at < entries.size
  claim result == terms.name_shown(entries, at)

  known = spellings(entries, at)
  known[known.size - 1]
}

// Returns each name that the log shows, once, after those that come `first`. Those are corrected
// too. Names are in the order that they came to be shown, so a corrected one moves down the list.
pub fn all_shown(entries: [Entry], first: [Person] = []) -> List<Person> {
  claim if first.is_empty() {
    every who: Person {
      result.has(who) == any at in 0..entries.size { terms.name_shown(entries, at) == who }
    }
  }

  var known: List<Person> = first
  for done, entry in entries {
    invariant if first.is_empty() {
      every who: Person {
        known.has(who) == any at in 0..done { terms.name_shown(entries[..done], at) == who }
      }
    }

    if entry.event is :respelling(fix) { correct_among(edit known, fix) }
    add_once(edit known, entry.stamp.by)
  }

  known
}

fn correct_among(edit known: List<Person>, fix: Respelling) {
  right = known.filter_map(name => corrected(name, fix)).first() else return
  known.retain(name => corrected(name, fix) is none)
  add_once(edit known, right)
}

fn add_once(edit known: List<Person>, name: Person) {
  if not known.has(name) { known.push(name) }
}

// Returns each name that a repair shows, once.
pub fn repairers(entries: [Entry]) -> List<Person> {
  claim every who: Person {
    result.has(who) == any at in 0..entries.size {
      entries[at].event is :repair(_) and terms.name_shown(entries, at) == who
    }
  }

  shown_on(entries, entry => entry.event is :repair(_))
}

// Returns the same for just the repairs that touched one of these wires.
pub fn repairers_of(entries: [Entry], wires: [Size]) -> List<Person> {
  claim every who: Person {
    result.has(who) == any at in 0..entries.size {
      entries[at].event is :repair(repair)
        and terms.name_shown(entries, at) == who
        and any wire in wires { repair.reopened.has(wire) }
    }
  }

  shown_on(entries, entry => wires.any(wire => entry.reopens(wire)))
}

fn shown_on(entries: [Entry], is_wanted: pure fn(Entry) -> Bool) -> List<Person> {
  var found = List<Person>()
  for done, entry in entries {
    invariant every who: Person {
      found.has(who) == any at in 0..done {
        is_wanted(entries[at]) and terms.name_shown(entries, at) == who
      }
    }

    if is_wanted(entry) { add_once(edit found, shown(entries, done)) }
  }

  found
}
