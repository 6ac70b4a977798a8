import ./helpers { named }

fn is_same(a: Str, b: Str) -> Bool { named(a).is_same(named(b)) }

test "another spelling is still the same person" {
  expect is_same("José Ruiz", each("jose ruiz", " JOSÉ  RUIZ. ", "Ruiz, José", "José\u{a0}Ruiz"))
  expect is_same("Pat O'Neil", "Pat O’Neil\u{200b}")
}

test "other names are other people" {
  expect not is_same("José Ruiz", each("Josefa Ruiz", "José Ruiz 2", "José"))
  expect not is_same("王伟", "王芳")
}

test "punctuation isn't a name" { expect Person.named(each("", " ", "-.")) is none }
