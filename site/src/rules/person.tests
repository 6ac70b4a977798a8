import ./helpers { named }

fn is_same(a: Str, b: Str) -> Bool { named(a).is_same(named(b)) }

test "another spelling is still the same person" {
  expect is_same("José Ruiz", each("jose ruiz", " JOSÉ  RUIZ. ", "Ruiz, José", "José\u{a0}Ruiz"))
  expect is_same("Pat O'Neil", "Pat O’Neil\u{200b}")
}

test "a name that's shortened or lengthened is still the same person" {
  other = each("Ben", "Okafor", "B. Okafor", "Ben O", "Ben T. Okafor", "Ben Okafor (fitter)")
  expect is_same("Ben Okafor", other) and is_same(other, "Ben Okafor")
  expect is_same("Pat O'Neil", each("Pat ONeil", "Pat O Neil"))
}

test "other names are other people" {
  expect not is_same("José Ruiz", each("Josefa Ruiz", "José Diaz", "R. Ruiz", "R. Jones"))
  expect not is_same("J. Ruiz", "R. Jones") and not is_same("Crew 1", "Crew 12")
  expect not is_same("王伟", "王芳")
}

test "punctuation isn't a name" { expect Person.named(each("", " ", "-.")) is none }
