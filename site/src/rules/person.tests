import ./helpers { named }

fn is_same(a: Str, b: Str) -> Bool { named(a).is_same(named(b)) }

test "another spelling is still the same person" {
  expect is_same("José Ruiz", each("jose ruiz", " JOSÉ  RUIZ. ", "Ruiz, José", "José\u{a0}Ruiz"))
  expect is_same("Pat O'Neil", "Pat O’Neil\u{200b}")
}

test "a name that's shortened or lengthened is still the same person" {
  other = each("Ben", "Okafor", "B. Okafor", "Ben O", "Ben T. Okafor", "Ben Okafor (fitter)")
  expect is_same("Ben Okafor", other) and is_same(other, "Ben Okafor")
  expect is_same("Pat O'Neil", each("Pat ONeil", "Pat O Neil"))
}

test "other names are other people" {
  expect not is_same("José Ruiz", each("Josefa Ruiz", "José Diaz", "R. Ruiz", "R. Jones"))
  expect not is_same("J. Ruiz", "R. Jones") and not is_same("Crew 1", "Crew 12")
  expect not is_same("王伟", "王芳")
}

fn may_be(a: Str, b: Str) -> Bool { named(a).may_be(named(b)) }

const spellings: List<Text> = [
  "Benjamin Okafor", "Ben Okafor", "Ben T. Okafor", "B. Okafor", "Benj. O", "B.O.", "Ben",
]

test "any two shortenings of a name may be the same person" {
  for a in spellings { expect spellings.filter(b => not may_be(a, b)) == [] }
  expect may_be("Okafor, Benjamin", "Ben Okafor") and may_be("Ben Okafor", "BenOkafor")
  expect may_be("José Ruiz", "Josefa Ruiz")
}

test "names that differ by more than their length are other people" {
  expect not may_be("José Ruiz", each("José Diaz", "R. Ruiz", "R. Jones", "Joanna Ruiz"))
  expect not may_be("J. Ruiz", each("R. Jones", "Jo Jones")) and not may_be("Ben", "Al Bennett")
  expect not may_be("José Ruiz 12", "Josefa Ruiz 123") and not may_be("Crew T1", "Crew T12")
  expect not may_be("王伟", "王芳")
}

// README.md gives these as the places where the matching stops.
test "a nickname, a misspelling or initials that are run together pass for someone else" {
  expect not may_be("Robert Okafor", each("Bob Okafor", "Robert Okafur", "Okafor 12"))
  expect not may_be("Okafor, Robert", "Rob") and not may_be("Ben Okafor", "BO")
}

test "punctuation isn't a name" { expect Person.named(each("", " ", "-.")) is none }

fn reads_back(typed: Str) -> Bool {
  who = Person.named(typed) else return true
  Person.from_stand_in(who.stand_in()) == who
}

test "any name that's accepted is the same person once it's saved and loaded" (typed: Text) {
  expect reads_back(typed)
}

test "a rare space at the end of a name doesn't count as a word of it" {
  expect Person.named("\u{1680}") is none and reads_back("Ben\u{1680}")
}
