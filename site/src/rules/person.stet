// Telling people apart by the names that they type.
import text_search

pub type Name = Text where not it.is_blank(), "can't be blank"

// Case, accents, punctuation and the order of the words make no difference. It's safer to take two
// people for one than to let a repairer through under another spelling.
pub fn is_same(a: Str, b: Str) -> Bool { key(a) == key(b) }

fn key(name: Str) -> Text {
  var spaced = ""
  for char in text_search.fold(name).chars {
    spaced.push_char(if is_in_word(char) { char } else { ' ' })
  }

  spaced.words().list().sorted().join("")
}

fn is_in_word(char: Char) -> Bool {
  match char {
    'a'..='z' | '0'..='9' => true
    // These ranges have the spaces, dashes, quotes and invisible marks.
    '\u{0}'..='\u{bf}' | '\u{2000}'..='\u{206f}' | '\u{3000}'..='\u{3003}' | '\u{feff}' => false
    else => true
  }
}

test "another spelling is still the same person" {
  expect is_same("José Ruiz", each("jose ruiz", " JOSÉ  RUIZ. ", "Ruiz, José", "José\u{a0}Ruiz"))
  expect is_same("Pat O'Neil", "Pat O’Neil\u{200b}")
}

test "other names are other people" {
  expect not is_same("José Ruiz", each("Josefa Ruiz", "José Ruiz 2", "José"))
  expect not is_same("王伟", "王芳")
}
