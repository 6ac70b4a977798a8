// The spellings that corrections have linked, which are one person's for good.
import ./log { Entry, Respelling }
import ./person { Person }
import ./terms

// Each circle has one person's spellings.
pub type Links { circles: List<List<Person>> }

pub fn Links.new(entries: [Entry]) -> Links {
  claim every x: Person {
    every y: Person {
      result.may_be_one(x, y) == terms.may_be_one(entries, x, y)
        and result.are_one(x, y) == terms.are_one(entries, x, y)
    }
  }

  var found = Links { circles: [] }
  for at, entry in entries {
    invariant every a: Person {
      every b: Person {
        found.are_linked(a, b) == terms.are_linked(entries[..at], a, b)
      }
    }

    if entry.event is :respelling(fix) { found.add(fix) }
  }

  found
}

fn Links.add(edit self, fix: Respelling) {
  claim every a: Person {
    every b: Person {
      @are_linked(a, b)
        == old (@are_linked(a, b)
          or ((@are_linked(a, fix.wrong) or @are_linked(a, fix.right))
            and (@are_linked(fix.wrong, b) or @are_linked(fix.right, b))))
    }
  }

  ours = @linked_to(fix.wrong)
  joined = ours + @linked_to(fix.right).filter(name => not ours.has(name))
  @circles.retain(circle => not circle.all(name => joined.has(name)))
  @circles.push(joined)
}

spec fn Links.are_linked(self, a: Person, b: Person) -> Bool {
  a == b or any circle in @circles { circle.has(a) and circle.has(b) }
}

// Returns this spelling, and all that are linked to it.
fn Links.linked_to(self, name: Person) -> List<Person> {
  claim every other: Person { result.has(other) == @are_linked(name, other) }

  found = @circles.filter(circle => circle.has(name)).flat_map(circle => circle)
  if found.is_empty() { [name] } else { found }
}

// Decides who may verify a repair from now on. The second way takes "B. Okafro" for Benjamin Okafor
// once "Ben Okafro" is linked to "Ben Okafor". It skips spellings that are alike anyway, or else
// correcting "Ben" to "Ben Okafor" would make one person of Ben Smith and Ben Jones.
pub fn Links.may_be_one(self, x: Person, y: Person) -> Bool {
  claim result == any a: Person {
    any b: Person {
      (@are_linked(x, a) and @are_linked(y, b) and a.may_be(b))
        or (@are_linked(a, b) and not a.may_be(b) and a.may_be(x) and b.may_be(y))
    }
  }

  theirs = @linked_to(y)
  @linked_to(x).any(a => theirs.any(b => a.may_be(b))) or @circles.any(circle => {
    circle.any(a => a.may_be(x) and circle.any(b => b.may_be(y) and not a.may_be(b)))
  })
}

// Goes by the narrower match.
pub fn Links.are_one(self, x: Person, y: Person) -> Bool {
  claim result == any a: Person {
    any b: Person { @are_linked(x, a) and @are_linked(y, b) and a.is_same(b) }
  }

  theirs = @linked_to(y)
  @linked_to(x).any(a => theirs.any(b => a.is_same(b)))
}
